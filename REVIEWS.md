# Reviews

## 2027-01-09, at c098ad6

### Bugs

**1. Two torn writes can silently lose a synced file, or leave a volume that never mounts.**

Take a `Device` of 1,024 blocks whose bytes are all 0xff before the format, since a used disk isn't blank. Every write lands whole but two. Each of those is the sync's first write below block 64, which is to block 3. The power goes during it, so it fails and nothing more is written. device.stet allows both tears.

1. Format, create `/a`, and sync.
2. Remove `/a`, and sync. Only bytes 0 to 511 of that write land.
3. Mount, and sync. The sync succeeds, and the root lists `a`.
4. Create `/b`, and sync. Only bytes 512 to 4,095 of that write land.
5. Mount.

- **The right answer** is a root that lists `a`, or `a` and `b`. `/a` was there at the sync in step 3, and wasn't removed after it (rule 7).
- **The program** mounts with no error, and the root is empty.
- **If step 2 creates `/x` instead,** the mount in step 5 fails as `:damaged`, and so does the next, so every file is out of reach. Rule 7 says that no power cut or device failure makes a volume fail to mount.

Both also happen on a disk of zeros, if the write that fails in step 2 spoils byte 4,000 as well, as a failed write may. `SimulatedDisk` shows neither: it starts as zeros, its tears always keep the start of a block, and its failed writes change nothing.

**2. Minor: after a group removes a folder, `tidy` can still merge for that folder.**

Create `/d`, the files `/d/0` to `/d/99`, and 5,000 files in the root, and sync. Remove those 100, sync, and create them again. Then one group removes the 100 and `/d`.

- **The right answer** from `tidy` is false, with nothing done. The only folder left is the root, whose `wasted_reads` is 0, and the same steps as single calls give false.
- **The program** returns true, so it has merged and synced. No file is harmed.

### For the owner to decide
- **More than 16 queues in one folder take minutes.** README.md names the limit, and says that listings are "only slower". I filled a folder with 4 million files with 100-byte records, on 400,000 blocks, and drained each prefix in turn, 16 at a time. In all, 16 prefixes took 9 s and 1.0 million reads, 32 took 106 s and 38 million, and 64 took 143 s and 55 million. With 32, four times the files took ten times the reads. Names that are sharded by a hash would meet this. A folder for each queue avoids it: 1,000 took 11 s.
- **One root slot that always fails stops the volume for good.** On 1,024 blocks, if reading block 40 always gives a `DeviceError`, `mount` and `format` fail with it, though that slot had never been written and all the data is intact. If writing block 3 always does, and it's the next root's slot, 100 of 100 syncs fail, and so does one after a mount. A data block that can't be written costs just one sync. Both failures are loud, but should the "bad block" of rule 8 cover them?
- **Damage to both copies of the newest root is silent,** as README.md says. With one bit flipped in each of blocks 3 and 35 of 1,024, the mount succeeded, a synced file was gone and a deleted one was back.
- **A replace onto a folder that has entries is refused** as `:not_empty`, which is the open question in NOTES.md. It loses nothing, and it's what SPEC.md implies.

### Also tried, with nothing found
- 40,000 random histories against a separate model, with 11 million changes that landed. They had every kind of step, singly and in groups, odd spellings, bad and longest names, paging, full disks, and buffers from 0 to 2^56 bytes. The device failed at random, and tore writes by sector in any order. Just one history failed, which is bug 1.
- A disk of 2^32 blocks, a replace of a folder that's 2,000 deep in 255-byte names, and a group of a million replaces onto one name.
- Drains of 1 and 4 million files: from the tail, with up to 100 stuck jobs, with random names still arriving, across 10,000 folders, and by replace. Publishing files and folders too. The time was roughly in proportion to the files.
- Groups against single calls, in 8 shapes of job and 48 steady storms. They took at most 1.6 times as long, and 8% more writes.
