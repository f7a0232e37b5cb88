# Notes

## Open questions about the spec
1. **Should the stages allow for waits in other environments?** Say qa's `a` needs staging's `b`,
   which needs qa's `d`, which needs qa's `e`. That's no cycle, so it's accepted. But qa's list has
   `a` in stage 1 and `d` in stage 2, so someone who waits for all of stage 1 never starts `d`. For
   now each list goes by its own environment alone.
2. **Should lending a service at a host name with no dot be a mistake, as it is for loopback?** If qa
   borrows ci's `pg`, whose host is `pg`, qa's own network resolves that name. It's accepted.

## Rules that must always hold
1. Every required need gets exactly one provider, which really offers it.
2. A service is told the same address and port that its provider is told to listen on, and nothing
   else in that environment is told to listen there.
3. Production is never wired to a fake or to another environment, and elsewhere only what the
   environment allows is faked.
4. The tool never guesses: two equally suitable providers cause an error that names both.
5. Nothing starts before the providers that it waits for, and no services wait for each other, in one
   environment or across several.
6. The output is all from one run, never half old and half new, and no file of mine that's in the
   output folder when `write` begins is deleted to make room for it.
7. Production is never on a host of another environment or of its fakes, whatever the ports, apart
   from a loopback host and two services that both say `third_party`.
8. No two environments start services at one address, and no shared service is at the address of
   another environment's running fake, apart from a loopback host and a host name with no dot.

## Other rules
- A name is lower-case letters, digits and hyphens, and starts with a letter. It has at most 63
  characters.
- An unknown or repeated key in the declarations is a mistake.
- An environment that's named `production` or `prod` has to say that it's production.
- A service is never its own provider. It may offer several capabilities on one port.
- An optional need that goes without gets no variables. A tie for one is still an error.
- A provider that's picked by hand has to be usable, even for an optional need.
- A stand-in is started, and takes up its address within its environment, only if something is wired
  to it.
- If several of another environment's services are on the host of one of production's, the error
  names the first by name that may not be there.
- If several environments start services at one address, each is reported against the first by name.
- An environment with a need that has no clear provider, or with a cycle of its own, is compared
  with the others only for production's hosts, until that's mended.
- One cycle at a time is named for each environment, and one for those that pass through several.
- Two shared services may have the same address, as they do behind a gateway.
- The loopback hosts are `localhost`, the names that end in `.localhost`, 127.0.0.0/8, with or
  without `::ffff:`, and `::1`.
- A provider on a loopback address serves only consumers on one, and can't be lent.
- Every stand-in is given a host in every environment, so a name that makes no valid host is a
  mistake even where the stand-in can't be used.
- An environment can't lend what it has borrowed.
- `write` knows its own files by their first lines, and discards edits to them. Any other file in the
  output folder stops it. Empty folders there are removed.
- `write` searches the output folder again once the new files are written. A file that's saved there
  after that is lost, since keeping it would take wider limits than package.stet gives.
- The output folder is made if it's missing. It can't be a link, or be or hold the working folder.
- `write` builds the new folder beside the old one, so it has to be able to write there. If it's
  killed, it can leave `.partial-tree-of-NAME` there, which the next run removes.
- Everything in the output folder gets the permissions of a new file or folder, so a `chmod` inside
  it is undone by the next `write`. The folder itself stays private if it was, but loses any rights
  that a new folder wouldn't have, such as its group's right to write.
- `write` stops with "access is denied" if the output folder gives special rights to a group other
  than the one that a new folder there would have.
- If two runs write one folder at once, one may stop and say that it's busy.
