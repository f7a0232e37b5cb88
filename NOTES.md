# Notes

## Open questions about the spec
Is rule 6 meant to cover a file that's saved into the output folder while `write` is running?
`write` looks for my files before it writes the new ones, and again afterward. One that's saved once
the second search has begun, and before the folders are swapped, can still be deleted. To close that
gap, `write` would have to keep the old folder beside the new one and search it there, which takes
permission to edit more than the output folder. For now it keeps the narrower permission.

## Rules that must always hold
1. Every required need gets exactly one provider, which really offers it.
2. A service is told the same address and port that its provider is told to listen on, and nothing
   else in that environment is told to listen there.
3. Production is never wired to a fake or to another environment, and elsewhere only what the
   environment allows is faked.
4. The tool never guesses: two equally suitable providers cause an error that names both.
5. Nothing starts before the providers that it waits for.
6. The output is all from one run, never half old and half new, and no file of mine is deleted to
   make room for it.
7. Production is never on a host of another environment or of its fakes, whatever the ports, apart
   from a loopback host and two services that both say `third_party`.

## Other rules
- A name is lower-case letters, digits and hyphens, and starts with a letter.
- An unknown or repeated key in the declarations is a mistake.
- An environment that's named `production` or `prod` has to say that it's production.
- A service is never its own provider. It may offer several capabilities on one port.
- An optional need that goes without gets no variables. A tie for one is still an error.
- A provider that's picked by hand has to be usable, even for an optional need.
- A stand-in is started, and takes up its address within its environment, only if something is wired
  to it.
- If several of another environment's services are on the host of one of production's, the error
  names the first by name that may not be there.
- Two shared services may have the same address, as they do behind a gateway.
- The loopback hosts are `localhost`, the names that end in `.localhost`, 127.0.0.0/8, with or
  without `::ffff:`, and `::1`.
- A provider on a loopback address serves only consumers on one, and can't be lent.
- Every stand-in is given a host in every environment, so a name that makes no valid host is a
  mistake even where the stand-in can't be used.
- An environment can't lend what it has borrowed.
- `write` knows its own files by their first lines, and discards edits to them. Any other file in the
  output folder stops it. Empty folders there are removed.
- The output folder is made if it's missing, and can't be a link or `.`.
- If two runs write one folder at once, one may stop and say that it's busy.
