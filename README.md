# wire

Matches what each service needs to what the others offer, for every environment.
