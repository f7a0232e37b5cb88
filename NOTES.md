# Notes

## Open questions about the spec
- **May a laptop use one of production's services?** The spec says that production is never wired
  to another environment. That's read in both directions, so nothing can be shared from production.
- **May production and staging use the same outside address,** such as a mail company's? That looks
  just like staging's database pasted into production, so it's refused unless both environments mark
  the service as a third party's.
- **What makes one provider more suitable than another?** Here a local service beats a shared one,
  which beats a stand-in. Nothing else counts, least of all the order in the file.

## Rules that must always hold
1. Every required need gets exactly one provider, which really offers it.
2. A service is told the same address and port that its provider is told to listen on, and nothing
   else in that environment is told to listen there.
3. Production is never wired to a fake or to another environment, and elsewhere only what the
   environment allows is faked.
4. The tool never guesses: two equally suitable providers cause an error that names both.
5. Nothing starts before the providers that it waits for.
6. The output is all from one run, never half old and half new, and no file of mine is deleted to
   make room for it.
