# Reviews

## 2027-01-09, at fc9ec49
I found no wrong byte, lost data or panic. I found three ways to get far more extents than SPEC.md and README.md allow.

**What I tried,** through callers that aren't committed:
- 60,000 random histories against a plain file, with blocks of 64 to 512 bytes, offsets around 0, 2^32 and 2^56, completions left uncollected, and a crash after each final sync. All 7 million reads were right. No command failed in these.
- Files filled in nine orders, 1 to 200 at a time, on a new volume up to 90% full: at most 22 extents.
- Recorders with bursts, drifting rates, staggered trims, late syncs, headers and reservations ahead: at most 43 extents.
- Each block of the log going bad in turn, a bad data block, a read-only device, a flipped bit and interrupted waits.
- README.md's first example and the demo, which run, and its second example, which compiles.

### Bugs
Each starts on a new `SimDisk` of 40,000 blocks of 512 bytes, with seed 1, which has 35,171 free once it's formatted. No command fails. Each request ends before the next call, unless it says otherwise.

**1. Files that are filled in random order get thousands of extents once old files are being removed.**
- Input: for f from 0 to 299, create file f and write each of its `1000 + f * 7919 % 9000` blocks once, a block at a time, in shuffled order (one `random.new(1)` shuffles each list in turn). Before a write that would take the volume past 80% full, remove the oldest file and sync. There are never more than seven files.
- Right answer: "a handful of extents, or a few dozen on a device that's nearly full" (README.md, Placement), and "a few entries" (SPEC.md). The exception for hundreds of stopped files doesn't apply. Written in forward order, the same files have at most 11.
- What it did: file 10 has over 100 extents. From then on, each fifty files include one with over 1500. File 217 has 1946 for its 9423 blocks, and reading it takes 1946 commands. With a limit of 70% full the worst file has 135, with 75% 763, and with 90% 4894.

**2. One sparse file cuts up all the free space, even for a file that's reserved.**
- Input: create files 1 and 2, `extend(1, 18022400)`, write 512 bytes to every 16th block of file 1 (2200 writes, in order), and sync. The volume is 6% full. Then write file 2's first 10,000 blocks, in order, a block at a time.
- Right answer: a handful of extents for file 2, as above, on a volume that ends 35% full and has two files. For a recorder, README.md says that a stopped file costs "up to three or four extents". It also offers `extend` for sparse files, and `reserve` as the cure for gaps.
- What it did: file 2 has 1250 extents, and reading it takes 1250 commands. With `reserve(2, 0, 5120000)` first, it has 667. As a recorder that's trimmed to its last 10,000 blocks after every 20, it still has 1250 after 100,000 appends. If file 1 is instead 1000 blocks that lie 100,000 blocks apart, file 2 has 565.

**3. Recorders pass their limit of 100 extents if their newest packets are submitted out of order.**
- Input: files 1 to 4 have packets of 512, 1024, 1536 and 2048 bytes. In each of 25,000 rounds, each file in turn gets its next four packets, submitted last one first, and then all four end. After every 5 rounds, punch each file from 0 up to its last 775 rounds, and sync. The volume is at most 89% full.
- Right answer: at most 100 extents each, "however long they run" (README.md, and NOTES.md's rule 14). Neither says that a recorder has to submit its writes in order. Submitted in order, the same packets give at most 11. This is the least certain of the three, since the owner may mean only strict appends. If so, README.md should say that.
- What it did: a file passes 100 in round 10,510, and they end with 200, 475, 668 and 880. Just swapping each pair of packets passes 100 in round 23,170.

### For the owner to decide
These follow from what README.md or NOTES.md says, but could hurt a user. Each is on 4000 blocks of 512 bytes, with "hello" synced in file 1.
- **One unreadable block of the log shuts out every file, even if the log has never used it.** With block 200 bad, a mount fails with `device_failed`, though the log only fills two blocks of that half. The same goes for 512 of the log's 592 blocks.
- **A device that has stopped taking writes can't be mounted,** so its intact files can't be copied off. The mount fails with `device_failed`.
- **A bad data block is handed straight back.** With the device block after file 1's first one bad, `write(1, 512, …)` fails. After a punch of that block and a sync, the same write gets the same block and fails again, all three times that I tried.
- **An extend can show a failed write's bytes, and a sync then keeps them.** On that disk, a write of 600 "z"s at 5 fails, and the length stays 5. After `extend(1, 10)`, the file reads "hellozzzzz", and still does after a sync and a mount.

One flipped bit in the log lost the synced file without warning. README.md says so, and the owner has already accepted it.

## 2027-01-09, second review, at 1a21e66
I found no wrong byte, lost synced data or panic, where the package was used as documented. I found one more way to get far too many extents, by a punch or by a truncate. The code hasn't changed since the review above, so its bugs still stand.

**What I tried,** through callers that aren't committed:
- 20,000 histories of tests/workload.tests, moved to just below 2^56, with several commands finishing between polls. They had nine shapes of disk, 2% to 40% of commands failing, and six crashes each.
- The last bytes of a file with blocks of 64 to 65,536 bytes, the extreme Ints, every device of under 40 blocks at seven block sizes, and `max_files` from 0 to 2^32 - 1.
- A volume inside a file of another volume, through a crash.
- Twelve loads of writes, punches, truncates, removals and syncs, at 250,000 and at a million requests or files. Four times the size took four to seven and a half times as long.
- Files filled with a crash and a mount every 50 rounds: at most 5 extents. Up to 64 writers that rotate their files: at most 10. Recorders with failed commands, crashes, or reservations that they return: at most 15.
- Devices of 1 TiB, log blocks that can't be written, a device that has grown, and two mounts at once.

### Bugs
**1. Writing a block again after a punch or a truncate, before the next sync, adds extents that don't merge back, and can cut up later files.** Each input starts on a new `SimDisk` of 40,000 blocks of 512 bytes, with seed 1, and creates file 1. No command fails. Each request ends before the next call, and the volume is at most 6% full until file 2 is written.
- Input A, a database that frees pages and reuses them: reserve and write file 1's first 2000 blocks, and sync. For i from 0 to 999, punch block `i * 7919 % 2000`, write that block, and sync.
- Input B, a log that takes back its last record: for i from 0 to 999, write 3 blocks at block `2 * i`, and truncate to `2 * i + 2` blocks. Then sync.
- After either, create file 2 and write its first 10,000 blocks, in order, a block at a time.
- Right answer: "a few entries" (SPEC.md) for file 1, which has no hole. File 2 is filled once, beside one other file, so README.md promises it "a handful of extents". With a sync straight after each punch or truncate, both files have one extent. README.md says that blocks are free only after a sync, but not that writing sooner has a lasting cost.
- What it did: after A, file 1 has 643 extents, and reading it takes 643 commands, even once all of it has been written again. File 2 has 158, or 79 if it's reserved first. After B, file 1 has 1000 and file 2 has 281.
- Syncing after each write doesn't help file 1. If each round truncates to `2 * i` blocks, writes 3 blocks there and syncs, as a file with a trailer does, it also ends with 1000.
- The owner may accept file 1's counts, since README.md only gives a number for recorders and for files that are filled once. File 2's break that promise, as in bug 2 above, but here no file is sparse.

### For the owner to decide
These follow from what README.md, NOTES.md or a comment says, but could hurt a user. The first four are on 4000 blocks of 512 bytes.
- **One log block that can't be written ends all syncs and mounts, though every block still reads.** Sync 5 bytes in file 1, make block 297 refuse writes, and then append a byte and sync, 1000 times. The first 294 syncs succeed, and the other 706 all fail. So did all four mounts that I tried next, so the synced file can't be reached. Block 1 does the same after 590 syncs. With block 2, 3 or 298, it recovers.
- **A device that has grown looks just like a blank one.** With 4001 blocks, a mount of a synced volume fails with `not_a_volume`. A program that formats when it gets that error, as it would on its first run, would wipe the files.
- **A crash after a truncate can leave zeros in the middle of a synced file.** Sync 1000 "a"s, let `truncate(1, 100)` succeed, crash and mount. With seed 3, the file is 100 "a"s, 412 zeros and 488 "a"s, which it never was, and nothing reports that.
- **A second mount doesn't stop the first volume.** With `a = Volume.format()` and `b = Volume.mount()`, b writes "public" to its new file 2, and a writes "secret" to its new file 1. File 2 then reads "secret". Only the comment on `Volume` rules this out, and README.md doesn't mention it.
- **A format writes the whole log, one command at a time.** On 1 TiB, that's 120 GiB in 987,000 commands with 512-byte blocks, and 16 GiB with 4096-byte ones. At 500 MB/s, the first would take over four minutes. README.md gives the log's size, but not this cost.
- **A mount of one small catalog can read gigabytes.** On 1 TiB of 4096-byte blocks, after a million appends that were each synced, a mount of one file with one extent reads 3.8 GiB. So does the next mount, though nothing has changed. After 200,000 syncs of 40 appends each, a mount needs about 900 MB of memory.
- **Many truncates among many overlapping writes take quadratic time.** Give each file a length of 10,000, with writes of 512 and then 1024 bytes in progress at 0. Truncating each to 5000 took 0.3 s for 10,000 files, and 10 s for 40,000.

No page says that `SimDisk` keeps every write in memory until a flush. 500,000 writes of 4096 bytes to a 4 MB disk, with no sync, took 2 GB.
