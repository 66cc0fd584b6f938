# Notes

## Open questions
- **Do files have contents?** SPEC.md speaks only of names and file records. Here a file's record is up to 512 bytes that the caller chooses, such as an owner, a time, a small payload or the place where larger contents are kept.
- **When does a change have to be on the disk?** SPEC.md doesn't say, and a write for each creation would break its cost rule. So a change is durable once `sync` returns, or earlier if the buffer fills.

## Rules that must always hold
1. A listing gives each live name once, in order, and nothing else.
2. A name that I deleted never comes back, whatever is merged.
3. A deletion marker stays while any older run holds that name.
4. I can remove a folder exactly when it has no live entries.
5. Creating a file costs a small fraction of a block write, on average.
6. The folder that wastes the most reads on dead entries is merged first.
7. A power cut loses nothing that I synced, and leaves the volume as it was at some moment since.
