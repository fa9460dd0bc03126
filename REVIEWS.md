# Reviews

## 2027-01-09, at fc9ec49
I found no wrong byte, lost data or panic. I found three ways to get far more extents than SPEC.md and README.md allow.

**What I tried,** through callers that aren't committed:
- 60,000 random histories against a plain file, with blocks of 64 to 512 bytes, offsets around 0, 2^32 and 2^56, completions left uncollected, and a crash after each final sync. All 7 million reads were right. No command failed in these.
- Files filled in nine orders, 1 to 200 at a time, on a new volume up to 90% full: at most 22 extents.
- Recorders with bursts, drifting rates, staggered trims, late syncs, headers and reservations ahead: at most 43 extents.
- Each block of the log going bad in turn, a bad data block, a read-only device, a flipped bit and interrupted waits.
- README.md's first example and the demo, which run, and its second example, which compiles.

### Bugs
Each starts on a new `SimDisk` of 40,000 blocks of 512 bytes, with seed 1, which has 35,171 free once it's formatted. No command fails. Each request ends before the next call, unless it says otherwise.

**1. Files that are filled in random order get thousands of extents once old files are being removed.**
- Input: for f from 0 to 299, create file f and write each of its `1000 + f * 7919 % 9000` blocks once, a block at a time, in shuffled order (one `random.new(1)` shuffles each list in turn). Before a write that would take the volume past 80% full, remove the oldest file and sync. There are never more than seven files.
- Right answer: "a handful of extents, or a few dozen on a device that's nearly full" (README.md, Placement), and "a few entries" (SPEC.md). The exception for hundreds of stopped files doesn't apply. Written in forward order, the same files have at most 11.
- What it did: file 10 has over 100 extents. From then on, each fifty files include one with over 1500. File 217 has 1946 for its 9423 blocks, and reading it takes 1946 commands. With a limit of 70% full the worst file has 135, with 75% 763, and with 90% 4894.

**2. One sparse file cuts up all the free space, even for a file that's reserved.**
- Input: create files 1 and 2, `extend(1, 18022400)`, write 512 bytes to every 16th block of file 1 (2200 writes, in order), and sync. The volume is 6% full. Then write file 2's first 10,000 blocks, in order, a block at a time.
- Right answer: a handful of extents for file 2, as above, on a volume that ends 35% full and has two files. For a recorder, README.md says that a stopped file costs "up to three or four extents". It also offers `extend` for sparse files, and `reserve` as the cure for gaps.
- What it did: file 2 has 1250 extents, and reading it takes 1250 commands. With `reserve(2, 0, 5120000)` first, it has 667. As a recorder that's trimmed to its last 10,000 blocks after every 20, it still has 1250 after 100,000 appends. If file 1 is instead 1000 blocks that lie 100,000 blocks apart, file 2 has 565.

**3. Recorders pass their limit of 100 extents if their newest packets are submitted out of order.**
- Input: files 1 to 4 have packets of 512, 1024, 1536 and 2048 bytes. In each of 25,000 rounds, each file in turn gets its next four packets, submitted last one first, and then all four end. After every 5 rounds, punch each file from 0 up to its last 775 rounds, and sync. The volume is at most 89% full.
- Right answer: at most 100 extents each, "however long they run" (README.md, and NOTES.md's rule 14). Neither says that a recorder has to submit its writes in order. Submitted in order, the same packets give at most 11. This is the least certain of the three, since the owner may mean only strict appends. If so, README.md should say that.
- What it did: a file passes 100 in round 10,510, and they end with 200, 475, 668 and 880. Just swapping each pair of packets passes 100 in round 23,170.

### For the owner to decide
These follow from what README.md or NOTES.md says, but could hurt a user. Each is on 4000 blocks of 512 bytes, with "hello" synced in file 1.
- **One unreadable block of the log shuts out every file, even if the log has never used it.** With block 200 bad, a mount fails with `device_failed`, though the log only fills two blocks of that half. The same goes for 512 of the log's 592 blocks.
- **A device that has stopped taking writes can't be mounted,** so its intact files can't be copied off. The mount fails with `device_failed`.
- **A bad data block is handed straight back.** With the device block after file 1's first one bad, `write(1, 512, …)` fails. After a punch of that block and a sync, the same write gets the same block and fails again, all three times that I tried.
- **An extend can show a failed write's bytes, and a sync then keeps them.** On that disk, a write of 600 "z"s at 5 fails, and the length stays 5. After `extend(1, 10)`, the file reads "hellozzzzz", and still does after a sync and a mount.

One flipped bit in the log lost the synced file without warning. README.md says so, and the owner has already accepted it.
