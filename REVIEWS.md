# Reviews

## 2027-01-09, at c098ad6

### Bugs

**1. Two torn writes can silently lose a synced file, or leave a volume that never mounts.**

Take a `Device` of 1,024 blocks whose bytes are all 0xff before the format, since a used disk isn't blank. Every write lands whole but two. Each of those is the sync's first write below block 64, which is to block 3. The power goes during it, so it fails and nothing more is written. device.stet allows both tears.

1. Format, create `/a`, and sync.
2. Remove `/a`, and sync. Only bytes 0 to 511 of that write land.
3. Mount, and sync. The sync succeeds, and the root lists `a`.
4. Create `/b`, and sync. Only bytes 512 to 4,095 of that write land.
5. Mount.

- **The right answer** is a root that lists `a`, or `a` and `b`. `/a` was there at the sync in step 3, and wasn't removed after it (rule 7).
- **The program** mounts with no error, and the root is empty.
- **If step 2 creates `/x` instead,** the mount in step 5 fails as `:damaged`, and so does the next, so every file is out of reach. Rule 7 says that no power cut or device failure makes a volume fail to mount.

Both also happen on a disk of zeros, if the write that fails in step 2 spoils byte 4,000 as well, as a failed write may. `SimulatedDisk` shows neither: it starts as zeros, its tears always keep the start of a block, and its failed writes change nothing.

**2. Minor: after a group removes a folder, `tidy` can still merge for that folder.**

Create `/d`, the files `/d/0` to `/d/99`, and 5,000 files in the root, and sync. Remove those 100, sync, and create them again. Then one group removes the 100 and `/d`.

- **The right answer** from `tidy` is false, with nothing done. The only folder left is the root, whose `wasted_reads` is 0, and the same steps as single calls give false.
- **The program** returns true, so it has merged and synced. No file is harmed.

### For the owner to decide
- **More than 16 queues in one folder take minutes.** README.md names the limit, and says that listings are "only slower". I filled a folder with 4 million files with 100-byte records, on 400,000 blocks, and drained each prefix in turn, 16 at a time. In all, 16 prefixes took 9 s and 1.0 million reads, 32 took 106 s and 38 million, and 64 took 143 s and 55 million. With 32, four times the files took ten times the reads. Names that are sharded by a hash would meet this. A folder for each queue avoids it: 1,000 took 11 s.
- **One root slot that always fails stops the volume for good.** On 1,024 blocks, if reading block 40 always gives a `DeviceError`, `mount` and `format` fail with it, though that slot had never been written and all the data is intact. If writing block 3 always does, and it's the next root's slot, 100 of 100 syncs fail, and so does one after a mount. A data block that can't be written costs just one sync. Both failures are loud, but should the "bad block" of rule 8 cover them?
- **Damage to both copies of the newest root is silent,** as README.md says. With one bit flipped in each of blocks 3 and 35 of 1,024, the mount succeeded, a synced file was gone and a deleted one was back.
- **A replace onto a folder that has entries is refused** as `:not_empty`, which is the open question in NOTES.md. It loses nothing, and it's what SPEC.md implies.

### Also tried, with nothing found
- 40,000 random histories against a separate model, with 11 million changes that landed. They had every kind of step, singly and in groups, odd spellings, bad and longest names, paging, full disks, and buffers from 0 to 2^56 bytes. The device failed at random, and tore writes by sector in any order. Just one history failed, which is bug 1.
- A disk of 2^32 blocks, a replace of a folder that's 2,000 deep in 255-byte names, and a group of a million replaces onto one name.
- Drains of 1 and 4 million files: from the tail, with up to 100 stuck jobs, with random names still arriving, across 10,000 folders, and by replace. Publishing files and folders too. The time was roughly in proportion to the files.
- Groups against single calls, in 8 shapes of job and 48 steady storms. They took at most 1.6 times as long, and 8% more writes.

## 2027-01-09, at 56fce49

A second review of the same code, which looked where the first didn't. The first one's bugs are still open. Everything here is on `SimulatedDisk`, with the default buffer unless it says otherwise. Times are from a machine that ran up to four trials at once, so compare them with each other.

### Bugs

**1. After a `format` that fails, the mounted volume's later syncs are silently lost.**

On a disk of 1,024 blocks:

1. Format, create `/a`, and sync.
2. Call `fail_after(69)`, and then `volume = Volume.format()`. It fails with a `DeviceError`, so `volume` is still the first volume, and the disk's only one. Call `recover()`.
3. Create `/b` in `volume`, and sync. Both succeed, and the root lists both files.
4. Mount. No power cut is needed.

- **The right answer** is a root that lists both files, or else an error in step 3. README.md says that a call which fails "changes no file or folder", and that `sync` "makes every change durable". Even if a failed format may wipe `/a`, `/b` was synced after it.
- **The program** mounts with no error, and the root is empty.
- `fail_after(70)` does the same. It lost 29 syncs in a row this way, but with a 30th, every file was back. On 400,000 blocks, with `fail_after(1029)`, it lost 500.

**2. Two queues in one folder take minutes to drain, if one of them is still getting jobs.**

On 400,000 blocks, create `/q/b00000000` to `/q/b03999999`, and sync. All records are 100 bytes. Then repeat this until those are gone:

1. List `/q` after `b`, with a limit of N, and remove what's listed.
2. Create the other queue's next job: `/q/a00000000`, then `/q/a00000001`, and so on.
3. List `/q` after the last `a` job that was taken (at first, after `a`), with a limit of 16. Remove the new job.

| N | Both queues in `/q` | The `a` jobs in a folder of their own |
|-|-|-|
| 16 | 50 s, 8.4 million reads | 3.6 s, 0.2 million reads |
| 1 | 285 s, 6.0 million reads | 13 s, 0.7 million reads |
| 16, with 1 million files | 3.9 s, 0.12 million reads | 0.8 s, 0.05 million reads |

- **The right answer** is about the last column. README.md says that a queue drains "in time that's in proportion to its files, wherever in its folder the dead names lie", and gives 3.7 s for two queues. Its limit is 16 stretches of dead names, and this folder has at most two.
- **The program** lists the right names, but four times the files take 13 times as long, and 70 times the reads.
- If step 3 always lists after `a`, it's 14 s for N = 16, and 51 s for N = 1.

**3. After a very large group, short-lived files take about 30 times as long.**

On 400,000 blocks, create the folders `/k` and `/w`. Create the empty files `/k/0` to `/k/9999999` in one group, and sync. Then for each `i` below 10 million, create `/w/{i}` with a 512-byte record and remove it, with a sync after every 10,000.

- **The right answer** is about 3 s for that storm, which writes no block. It takes that after a mount, and 3.8 s if `/k` was filled by single calls. README.md says that a group can be any size, and names only memory as its lasting cost.
- **The program** takes 87 s, and those syncs don't help. A mount does, and so does a sync that has something to save.
- Single calls with a buffer of 1 GiB do it too: 90 s, or 8 s if the storm's records are empty. After a group of a million, a like storm took only twice as long.

### For the owner to decide
- **`while volume.tidy() {}`, as in the demo, can wear the disk far more than the work did.** I filled 100,000 folders with 40 files of 100-byte records, on 400,000 blocks, which took 415,000 writes. I removed one file from each, synced, and listed each. The loop then made 9.2 million writes, which is 82 times the blocks in use, to free 284 blocks. NOTES.md says "whatever it costs", but README.md offers `tidy` for idle time with no warning.
- **Names that are chosen to collide make every change slow.** 300,000 names of 32 bytes, in valid UTF-8, took 56 s to create and remove, against 0.3 s for others like them. Each is the bytes `68 28 3e 64 dc ae 48 43`, then 8 letters or digits, then `.marker.job.done`. Read the 8 as a little-endian number: its XOR with 0xe703ffd1a0b428db is a multiple of 641. Chance won't do this. Do strangers ever choose the names?
- **Polling an emptied folder stays slow until something is merged.** After 4 million files with 100-byte records were synced, removed by name and synced, a million listings of the empty folder took 72 s. After one `tidy`, they took 0.07 s. Only changes set off a merge, so workers that are idle never do.

### Also tried, with nothing found
- 4,400 large random histories against a separate model, with 300 million changes, singly and in groups. Volumes reached 10,000 blocks in use, and most filled up. They had device failures and power cuts, and checked that `tidy` takes the worst folder and leaves no waste in what was read.
- 386,000 histories that began in the code of 2ae3362, 39edb43 or 9fd33aa and went on in today's, through failed syncs, restarts and power cuts. Every volume opened with all that was synced. After a sync by today's code, no two damaged neighbours among the root slots undid it.
- About 1,000 storms of up to a million files, varying the names' order and reuse, lifetimes, folders, buffers, syncs and listings. None took more than 0.2 writes a file. The slowest led to bug 2.
- README.md's examples, from a separate package: all three compile, and the first prints what it says. A `Device` on a real file works too, but only with calls that block, such as `read_exact` and `Disk.sync`. The compiler refuses `File.read_at` and `File.sync` there.
