# Notes

## Rules that must always hold
1. Every required need gets exactly one provider, which really offers it.
2. A service is told the same address and port that its provider is told to listen on, and nothing
   else in that environment is told to listen there.
3. Production is never wired to a fake or to another environment, and elsewhere only what the
   environment allows is faked.
4. The tool never guesses: two equally suitable providers cause an error that names both.
5. Nothing starts before the providers that it waits for, and no services wait for each other, in one
   environment or across several.
6. The output is all from one run, never half old and half new, and no file of mine that's in the
   output folder when `write` begins is deleted to make room for it.
7. Production is never on a host of another environment or of its fakes, whatever the ports, apart
   from a loopback host and two services that both say `third_party`. Nor is it on a host that
   another's `host` gives to a name in the file, or the reverse, apart from a loopback host and one
   where the environment that gives it shares a `third_party` service.
8. No two environments start services at one address, and no shared service is at the address of
   another environment's running fake, apart from a loopback host and a host name with no dot.
9. A POSIX shell that reads a settings file gets each variable once, with exactly its value. It runs
   nothing and empties no file. So the names that dash and bash keep are refused. Other shells may
   keep others, and a name such as `PATH` still has its meaning.
10. A placeholder gives the very host, port and scheme of the provider or offer that it describes, so
    both ends agree.
11. No setting that's written names a host of another environment, if either is production, apart
    from a loopback host, a name with no dot and a host that its own environment also has.
12. Settings and schemes change nothing for declarations that have none, and schemes play no part in
    choosing providers or comparing addresses.
13. A port that I gave in `overrides`, or that clashes with nothing, never moves.
14. The ports don't depend on the order in which the declarations list things.
15. Only local services move, and only in an environment that says `move_ports`, which production
    can't. A borrower is told the port that the lender's service has moved to.
16. A move never leaves another environment sharing that service by `host` at its old address, or a
    different one at its new address, apart from a loopback host and a host name with no dot.
17. No setting of a service whose port moves is declared, in that environment, as exactly the old port.

## Other rules
- A name is lower-case letters, digits and hyphens, and starts with a letter. It has at most 63
  characters.
- An unknown or repeated key in the declarations is a mistake.
- An environment that's named `production` or `prod` has to say that it's production.
- A service is never its own provider. It may offer several capabilities on one port.
- An optional need that goes without gets no variables. A tie for one is still an error.
- A provider that's picked by hand has to be usable, even for an optional need.
- A stand-in is started, and takes up its address within its environment, only if something is wired
  to it.
- If several of another environment's services are on the host of one of production's, the error
  names the first by name that may not be there.
- Production's `host` and another environment's can't give the same host, even if nothing is on it.
- A `third_party` service that's borrowed counts as one that the environment itself shares. Only an
  environment's own `host` gives hosts to names that it doesn't list, and not one in `shared` or
  `overrides`.
- If several environments start services at one address, each is reported against the first by name.
- An environment with a need that has no clear provider, or with a cycle of its own, is compared
  with the others only for production's hosts and for shares that a move misleads, until that's mended.
- One cycle at a time is named for each environment, and one for those that pass through several.
- A port isn't free to move to if a shared service, or a stand-in that's wired to, has it on that
  host. A borrowed service counts at the port that it's declared with, before any move.
- A local service doesn't move to make way for a stand-in or a shared service. That clash is a mistake
  even with `move_ports`.
- A move misleads a share at any of its ports, even one that nothing needs or that's `third_party`.
- A setting that's the old port's number is refused whatever it means, as with `"WORKERS": "80"`, and
  on any host. One that an override replaces there doesn't count.
- If `overrides` give a service a port, all that it offers on that port stays there.
- Each port that has nowhere to move to is reported, once there's no mistake in placing. Needs and
  addresses aren't checked until that's mended.
- Two shared services may have the same address, as they do behind a gateway.
- The loopback hosts are `localhost`, the names that end in `.localhost`, 127.0.0.0/8, with or
  without `::ffff:`, and `::1`.
- A provider on a loopback address serves only consumers on one, and can't be lent.
- Every stand-in is given a host in every environment, so a name that makes no valid host is a
  mistake even where the stand-in can't be used.
- Every environment's `host` has to be valid with `{service}` read as `a`, even if it's valid for each
  name that's on it, or `overrides` put them all elsewhere.
- An environment can't lend what it has borrowed.
- A scheme for something that the service doesn't offer is a mistake, even if no environment has the
  service.
- The control characters are U+0000 to U+001F and U+007F to U+009F, so a tab is one.
- A setting's name and value have no limit on their length.
- If an override's setting is left out, the one that it replaced doesn't come back.
- A setting that's left out, or that belongs to a stand-in that isn't started, needs no scheme and
  isn't searched for hosts.
- An environment's settings are filled in and checked only once all its needs are settled. If a
  setting lacks several schemes, the error names the first.
- A host in a setting is reported against each other environment that has it, and `third_party`
  doesn't excuse it.
- `settings` reports mistakes in the declarations before it looks for the environment or the service.
- `write` knows its own files by their first lines, and discards edits to them. Any other file in the
  output folder stops it. Empty folders there are removed.
- `write` searches the output folder again once the new files are written. A file that's saved there
  after that is lost, since keeping it would take wider limits than package.stet gives.
- The output folder is made if it's missing. It can't be a link, or be or hold the working folder.
- `write` builds the new folder beside the old one, so it has to be able to write there. If it's
  killed, it can leave `.partial-tree-of-NAME` there, which the next run removes.
- Everything in the output folder gets the permissions of a new file or folder, so a `chmod` inside
  it is undone by the next `write`. The folder itself stays private if it was, but loses any rights
  that a new folder wouldn't have, such as its group's right to write.
- `write` stops with "access is denied" if the output folder gives special rights to a group other
  than the one that a new folder there would have.
- If two runs write one folder at once, one may stop and say that it's busy.
