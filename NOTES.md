# Notes

## Open questions
None.

## Rules that must always hold
1. A listing gives each live name once, in order, and nothing else. That includes one that I've just put among long-deleted names.
2. A name that I deleted never comes back, whatever is merged.
3. A deletion marker stays while any older run holds that name.
4. I can remove a folder exactly when it has no live entries.
5. Creating a marker file, whose name and record come to about 100 bytes or less, costs a small fraction of a block write on average, if I sync in batches. README.md's table gives the cost of larger entries.
6. The folder that wastes the most reads on dead entries is merged first.
7. No power cut or device failure, earlier or later, loses what a sync saved, whatever the disk held before and whichever parts of a write land. A cut leaves the volume as it was at some moment since. No cut or failure makes a formatted volume fail to mount.
8. One bad block, or two side by side, never silently loses what I synced or brings back a name that I deleted. The mount gives all that was synced, or fails as `:damaged`.
9. Whatever fails, and whenever the power is cut, I see all of a group or none of it.
10. A group that was refused or failed never shows, then or later, and hides nothing that was there.
11. A group that lands leaves just what its steps would leave, one by one, given room.
12. Whatever fails, and whenever the power is cut, I see all of a replace or none of it.
13. What I moved is at its new path, just as it was.

## Other rules
- A name is UTF-8 of at most 255 bytes, with no NUL, and isn't `.` or `..`. Names are compared and ordered by their bytes.
- A file has no contents but its record.
- A change is durable once `sync` returns, or earlier if the buffer fills or a merge is set off.
- A mount that finds a damaged block among the runs fails as `:damaged`, and there's no salvage.
- Every path starts at the root. Leading, trailing and repeated slashes make no difference.
- A disk has from 16 to 2^32 blocks, and a volume can't be mounted on one whose size has changed.
- A change is refused as `:full` exactly when it would take `usage().live_bytes` over the capacity. Dead entries don't count. A group's room is judged once, on its result, and only if no step is refused.
- An empty or refused group writes no block, and leaves nothing more for a sync to write. A refused group's reads may count as waste, but it starts no folder's count again.
- In sustained work, jobs done as groups write at most a tenth more blocks than the same single calls. Short runs may differ. They take at most three times as long, even when they're refused.
- A replace checks the old path, the new path, whether they name the same entry, `:into_itself`, the kinds, `:not_empty` and then the room. So the root is refused as `:is_root` even onto itself, and a folder can't replace one that it's in.
- A replace onto a folder that has live entries is refused as `:not_empty`, as rule 4 asks.
- A replace onto a used path is never refused as `:full`.
- A replace counts as one change toward merges. But a single call whose paths name the same entry isn't a change, so it isn't counted and writes no block.
- After a device failure, any call can be tried again. A `sync` that failed may or may not have saved its changes.
- A format that fails leaves the old volume with all that was synced, or the new, empty one. If I go on with the old volume, its syncs are durable, unless it finds that the new one has reached the disk. From then on, each sync, and each change that has to save, fails as `:not_formatted`.
- Every sync reads four root slots, even with nothing to save. The first after a mount or a failure also wipes any that a write left torn, and mends the newest root. No other sync writes more than its changes take, unless one of those four slots has been damaged.
- `find`, `list` and `mount` never write to the disk.
- Reads are wasted by a listing or an emptiness check that passes dead entries in the runs, counted by their bytes, and by a lookup that ends at a marker in a run, counted as one block. Neither the block cache nor jumping over a stretch of dead names reduces the count. Counts start again at a mount.
- A folder's waste goes with it, whether a call, a step or a replace removes it.
- Every 256th change looks at the 8 most wasteful folders, and picks the worst whose waste is at least four times the writes that its merge would take. It's merged once the allowance of one block per 64 changes covers it. `tidy` takes the worst of all, whatever it costs.
- That merge covers a folder from the first dead entry that was read to the last, and its writes are estimated as if all of that were live. But if the folder's most wasteful listing since the last look wasted four times the writes of merging just its own stretch, changes merge that stretch instead. Either way, the folder's count starts again.
- Each step of a group that lands counts as a change toward those merges, and any that it sets off come before the group. As with a single call, a group that then fails on the device may still have been counted, and may have started a folder's count again.
- A drain's time is in proportion to its files, within README.md's limit of stretches, whichever queues are getting jobs.
- However much was once waiting to be saved, a storm after a sync takes at most three times as long as it does after a mount.
- A marker that's no longer needed may stay until a later merge.
