# Notes

## Open questions about the spec
- **Whose log is it?** SPEC.md names no format, so the engine has its own. A real source needs a
  shipper that writes it.
- **Can transactions interleave in the log?** We assume not: each commit's records are logged
  together, so the end of every commit is a state that existed at the source.
- **Can a standby start from a backup?** We assume not: it starts empty, at the log's first commit.

## Rules that must always hold
1. My pages are byte for byte what serial replay gives, however many workers I use.
2. A read never shows me half a split or half a commit. All that it shows is from one commit.
3. The restart point never passes a change that isn't durable.
4. After a crash, a power cut or a failing disk, replay goes on with no change lost or made twice.
5. Nothing from a damaged log, or from another database's log, gets into my pages.
