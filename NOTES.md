# Notes

## Rules that must always hold
1. A listing gives each live name once, in order, and nothing else.
2. A name that I deleted never comes back, whatever is merged.
3. A deletion marker stays while any older run holds that name.
4. I can remove a folder, or replace it with another, exactly when it has no live entries.
5. Creating a marker file, whose name and record come to about 100 bytes or less, costs a small fraction of a block write on average, if I sync in batches. README.md gives the cost of larger entries.
6. The folder that wastes the most reads on dead entries is merged first.
7. No power cut or device failure, earlier or later, loses what a sync saved, whatever the disk held before and whichever parts of a write land. A cut leaves the volume as it was at some moment since. No cut or failure makes a formatted volume fail to mount.
8. One bad block, or two side by side, never silently loses what I synced or brings back a name that I deleted. The mount gives all that was synced, or fails as `:damaged`.
9. Whatever fails, and whenever the power is cut, I see all of a group or a replace, or none of it.
10. A group that was refused or failed never shows, then or later, and hides nothing that was there.
11. A group that lands leaves just what its steps would leave, one by one, given room.
12. What I moved is at its new path, just as it was.

## Other rules
### Paths, room and refusals
- Every path starts at the root. Leading, trailing and repeated slashes make no difference.
- A change is refused as `:full` exactly when it would take `usage().live_bytes` over the capacity. Dead entries don't count, so a replace onto a used path always has room. A group's room is judged once, on its result, and only if no step is refused.
- A replace checks the old path, the new path, whether they name the same entry, `:into_itself`, the kinds, `:not_empty` and then the room. So the root is refused as `:is_root` even onto itself, and a folder can't replace one that it's in. A file onto a folder is refused as `:is_a_folder`, and a folder onto a file as `:not_a_folder`. If the paths name the same entry, it succeeds and changes nothing.

### The disk
- A disk has from 16 to 2^32 blocks, and a volume can't be mounted on one whose size has changed.
- A volume that an older version wrote still opens, and rule 8 holds for it from its next successful save.
- After a device failure, any call can be tried again. A `sync` that failed may or may not have saved its changes.
- A format that fails leaves the old volume with all that was synced, or the new, empty one. If I go on with the old volume, its syncs are durable, unless it finds that the new one has reached the disk. From then on, each sync, and each change that has to save, fails as `:not_formatted`.
- Every sync reads four root slots, even with nothing to save. The first after a mount or a failure also mends the newest root, and wipes any slot that a write left torn, as a format does. A wipe takes up to two writes. No other sync writes more than its changes take, unless one of those four slots has been damaged.
- `find`, `list` and `mount` never write to the disk. Nor does an empty or refused group, or a single replace that's refused or changes nothing, and those leave nothing more for a sync to write.

### Waste and merges
- Reads are wasted by a listing or an emptiness check that passes dead entries in the runs, counted by their bytes, and by a lookup that ends at a marker in a run, counted as one block. That includes reads that are cached or jumped over, and those of a refused group.
- A folder's count of waste starts again at a mount, and after a merge for that folder or of all the runs. It goes with the folder, whether a call, a step or a replace removes it. A refused group starts no count again.
- Each single change, including a replace that changes something, and each step of a group that lands, counts as one change toward merges. Any merge that it sets off comes before the call's own changes, and isn't for a folder that the call removes. So a call or a group that then fails on the device may still have been counted, and may have started a folder's count again.
- Every 256th change looks at the 8 most wasteful folders, and picks the worst whose waste is at least four times the writes that its merge would take. It's merged once the allowance of one block per 64 changes covers it. `tidy` takes the worst of all, whatever it costs.
- That merge covers a folder from the first dead entry that was read to the last, and its writes are estimated as if all of that were live. But if the folder's most wasteful listing since the last look wasted four times the writes of merging just the range that it found dead entries in, changes merge that range instead.
- A marker that's no longer needed may stay until a later merge.

### Speed
- In sustained work, jobs done as groups write at most a tenth more blocks than the same single calls. Short runs may differ. They take at most three times as long, even when they're refused.
- Files that die in the buffer are only jumped over where a listing starts, which only shows with a huge buffer.
- However much was once waiting to be saved, a storm after a sync takes at most three times as long as it does after a mount.
