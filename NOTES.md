# Notes

## Rules that must always hold
README.md says what a per-environment host is, and which hosts an environment has.

1. Every required need gets exactly one provider, which really offers it. The tool never guesses: two
   equally suitable providers cause an error that names both. Schemes play no part in choosing a
   provider or comparing addresses.
2. Both ends agree. A service is told the very host, port and scheme that its provider has, in its
   variables and its placeholders, and even if it borrows a provider whose port has moved.
3. Nothing else in an environment is told to listen at a provider's address. Apart from
   per-environment hosts, no two environments start services at one address, and no shared service is
   at the address of another environment's running fake.
4. Production is never wired to a fake or to another environment, and elsewhere only what the
   environment allows is faked.
5. Production has no host in common with another environment, whatever the ports, and no setting
   that's written names another's host if either is production. The only exceptions are those that
   README.md gives.
6. Nothing starts before the providers that it waits for, and no services wait for each other, in one
   environment or across several.
7. Only local services move, and only in an environment that says `move_ports`, which production
   can't. A port from `overrides`, or one that clashes with nothing, never moves. The ports don't
   depend on the order in which the declarations list things.
8. A move never leaves one of that service's settings there declared as exactly the old port. Apart
   from per-environment hosts, nor does it leave another environment sharing that service by `host` at
   its old address, or a different one at its new address.
9. A POSIX shell that reads a settings file gets each variable once, with exactly its value. It runs
   nothing and empties no file.
10. The output is all from one run, never half old and half new, and no file of the user's that's in
    the output folder when `write` begins is deleted to make room for it.

## Other rules
These are the ones that neither SPEC.md nor README.md gives.

### Declarations
- An unknown or repeated key is a mistake.
- An environment that's named `production` or `prod` has to say that it's production.
- An environment can't lend what it has borrowed.
- Every stand-in is given a host in every environment, so a name that makes no valid host is a
  mistake even where the stand-in can't be used.
- A service's schemes and placeholders are checked even if no environment has the service.

### Providers
- A service is never its own provider. It may offer several capabilities on one port.
- An optional need that goes without gets no variables. A tie for one is still an error, and a
  provider that's picked by hand for one has to be usable.

### Hosts and addresses
- Two shared services may have the same address, as they do behind a gateway.
- Production's `host` and another environment's can't give the same host, even if nothing is on it.
- Only an environment's own `host` gives hosts to names that it doesn't list, and not one in `shared`
  or `overrides`. A `third_party` service that it borrows counts as one that it shares itself.

### Moves
- If `overrides` give a service a port, all that it offers on that port stays there.
- A move misleads a share at any of its ports, even one that nothing needs or that's `third_party`.
- A setting that's the old port's number is refused whatever it means, as with `"WORKERS": "80"`, and
  on any host. One that an override replaces there doesn't count.

### Settings
- A name and a value have no limit on their length.
- The control characters are U+0000 to U+001F and U+007F to U+009F, so a tab is one.
- If an override's setting is left out, the one that it replaced doesn't come back.
- A setting that's left out, or that belongs to a stand-in that isn't started, needs no scheme and
  isn't searched for hosts.

### Which mistakes are reported
- Each port that has nowhere to move to is reported, once there's no mistake in placing. Needs and
  addresses aren't checked until that's mended.
- An environment with a need that has no clear provider, or with a cycle of its own, is compared
  with the others only for production's hosts and for shares that a move misleads, until that's mended.
- An environment's settings are filled in and checked only once all its needs are settled. If a
  setting lacks several schemes, the error names the first.
- If several services are on a host of production's, the error names the first by name that may not be
  there. If several environments start services at one address, each is reported against the first by
  name.
- A host in a setting is reported against each other environment that has it, and `third_party`
  doesn't excuse it.
- One cycle at a time is named for each environment, and one for those that pass through several.
- `settings` reports mistakes in the declarations before it looks for the environment or the service.

### The output folder
- It's made if it's missing, and empty folders in it are removed. It can't be a link, or be or hold
  the working folder.
- `write` builds the new folder beside the old one, so it has to be able to write there. If it's
  killed, it can leave `.partial-tree-of-NAME` there, which the next run removes.
- A file that's saved there after the last search is lost, since keeping it would take wider limits
  than package.stet gives.
- Everything in it gets the permissions of a new file or folder. The folder itself stays private if it
  was, but loses any rights that a new folder wouldn't have, such as its group's right to write.
- `write` stops with "access is denied" if the folder gives special rights to a group other than the
  one that a new folder there would have.
- If two runs write one folder at once, one may stop and say that it's busy.
