# directio
directio is a Stet package for programs that send many file reads and writes straight to a block device, with no cache. The device may finish them in any order, fail them or lose power. The package makes three promises:

1. No read ever shows a block's previous owner's bytes, even after a failed write or a crash.
2. Writes that overlap take effect in the order that you submitted them.
3. A write is never held back by another with which it shares no block.

## Write, sync and recover a file
A *volume* is the set of files on one device, and each file is named by a u32 that you choose. A read or a write is a *request*: the call returns its number at once, and `wait` later returns its *outcome*. A change is only sure to survive a crash once a *sync* has succeeded. That's a request too, and it covers all that had ended before you submitted it.

Add the package with `stet add PATH/TO/directio vendor/directio`, and this program prints `hello...world`:

```stet
import vendor/directio { Volume }
import vendor/directio/device { Device, Geometry }
import vendor/directio/sim_disk { SimDisk }

data RequestFailed {}

// Waits for every request, and prints what each read found, with a dot for a zero.
fn finish_all(edit volume: Volume) {
  while volume.wait() is some(outcome) {
    match outcome.ending {
      :written | :synced => {}
      :bytes(bytes) => Console.print(bytes.replace([0], ".").utf8_lossy())
      :failed => fail RequestFailed {}
    }
  }
}

fn main() {
  // The disk starts full of question marks, which no read will show.
  var disk = SimDisk.new(Geometry { block_size: 4096, block_count: 1000 }, leftover: '?', seed: 1)
  with Device = edit disk {
    var volume = Volume.format()
    volume.create(1)
    _ = volume.write(1, 8, copy "world".bytes)
    _ = volume.write(1, 0, copy "hello".bytes)
    finish_all(edit volume)  // A sync only covers the writes that have ended.

    _ = volume.sync()
    finish_all(edit volume)
  }

  disk.crash()
  with Device = edit disk {
    var volume = Volume.mount()
    _ = volume.read(1, 0, volume.length(1))
    finish_all(edit volume)
  }
}
```

`stet run demo/main.stet` gives a longer tour.

`SimDisk` is a simulated device that reorders commands, fails them at its `failure_rate`, tears writes and loses power. Its `in_flight` and `finish` let you choose the order yourself. It keeps every write in memory until a flush, so sync now and then. For another device, provide the port in device.stet, whose comment says what a volume relies on.

**Only one volume may use a device at a time,** or one file's bytes can show in another. The promises also don't hold on a device that silently changes what it has flushed, which can have the same effect, or lose synced changes without warning.

## The calls
A file's blocks lie in *extents*, which are runs of consecutive blocks on the device. A block is *unwritten* until a write to it succeeds, and a *hole* is a part of a file that has no block. Both read as zeros. A sync records the extents and lengths in the volume's *log*.

| Call | What it does |
|-|-|
| `Volume.format(max_files)` | It makes an empty volume for that many files, or 1024 by default. |
| `Volume.mount()` | It recovers the volume, and writes to the device as it does. |
| `Volume.mount_read_only()` | It recovers the same files, but sends no write or flush, then or later. Its syncs end as `failed`. |
| `create(file)`, `remove(file)` | They add an empty file, or remove a file and give its blocks back. |
| `reserve(file, offset, size)` | It sets unwritten blocks aside for a range, and leaves the length alone. |
| `extend(file, length)` | It gives a file that length, unless it's already as long. It takes no block and sends no command, so it works on a full volume. |
| `write(file, offset, bytes)` | It submits a write of any size, at any offset. The length moves forward to its end once all of it has succeeded. |
| `read(file, offset, size)` | It submits a read, which stops at the length that the file has now. Within that, it sees every earlier write. |
| `punch(file, offset, size)` | It submits a punch, which makes a range zeros and gives its whole blocks back, even beyond the length. The length stays. |
| `truncate(file, length)` | It submits a truncate, which shortens a file, zeroes the rest of the block that it cuts, and gives the later ones back. To return an unused reservation, give the present length. |
| `sync()` | It submits a sync. |
| `poll()`, `wait()` | They return a request's outcome. `poll` never waits, and `wait` only returns none once it has returned them all. Requests that are held back only move on during these calls. |
| `files()`, `damaged_files()` | They list the files, or the [damaged](#when-the-device-fails) ones, in ascending order. |
| `length(file)`, `extents(file)`, `free_blocks()` | They say how things stand. |

A request ends as `failed` if the device fails one of its commands. Otherwise a read ends as `bytes`, a sync as `synced`, and the others as `written`. A call that submits no request is done when it returns.

To fill a file in any order and read any of it meanwhile, `reserve` it and then `extend` it.

### Refusals
A call that's refused changes nothing. If several refusals apply, it gets the first in this table.

| Refusal | When a call gets it |
|-|-|
| `read_only` | The call is `create`, `remove`, `reserve`, `extend`, `write`, `punch` or `truncate`, and the volume was mounted read-only. |
| `out_of_range` | An offset, size or length is negative, or a call other than `read` reaches beyond 2^56 bytes. |
| `no_such_file` | A call other than `create` names a file that doesn't exist. |
| `file_exists` | `create` names a file that does. |
| `too_many_files` | `create` finds that the volume already has its `max_files`. |
| `file_busy` | The call is a `remove`, and the file has a request in progress. Or it clashes with a truncate, as described below. |
| `damaged_file` | A write that isn't empty, or an extend, would lengthen a damaged file. |
| `past_end` | A truncate's length is greater than the file's. |
| `too_large` | A read would give more than 2^30 bytes. Each read holds its whole result in memory, holes included. |
| `no_space` | A write or a reservation needs more new blocks than are free. |

A truncate's blocks are the one that byte number `length` falls in, and all later ones. It gets `file_busy` if the range of a request in progress touches one, or if the file has another truncate in progress. Until it ends, so does a read, write, punch or reservation that touches one, and every extend of the file. A read's range is first cut at the file's length.

A format or a mount can fail with these errors:

| Error | What it means |
|-|-|
| `too_small` | A format found blocks of under 64 bytes, or too few to hold the log for `max_files` and some data. |
| `not_a_volume` | The device was never formatted, its first block is damaged, or it's too small for any volume. |
| `wrong_size` | The volume was formatted for another number or size of blocks. Nothing is written, and it mounts again once the device has its old shape. |
| `corrupt` | The log holds no whole record of the files, or holds something that this package never writes. |
| `device_failed` | A command that it needs has failed all five of its tries. |

Those calls and `wait` also fail with `Interrupted` if their wait for the device is cut short, as when the task is canceled. You can then call them again.

### Giving blocks back
The blocks that a punch, a truncate or a removal gives back are free once a later sync succeeds. None of the three needs a free block.

Until then, a write or a reservation at the same place in the same file takes the block again, unwritten, and needs no free block for it. So a file that reuses its pages keeps its extents. A new file that has a removed file's number can't take that one's blocks.

A punch takes its turn on each block as a write does. If a later write or reservation covers the block by then, it's cleared but kept.

**A volume that has been punched or truncated isn't safe to mount with a version of this package from before those calls.** That may call the log corrupt, or miss a shorter length.

### What a crash can leave
A crash may undo any part of what no sync has covered. It may keep any part of an unsynced write within the recovered length, and keeps none beyond it.
- **A crash after an unsynced truncate can leave zeros in the middle of a file,** since the old length can come back after the block that was cut has been zeroed.
- **A block that's taken again is overwritten in place.** If a crash undoes the punch or the truncate, each of its bytes may be as before, zero, or the write's. Sync in between if that matters.

### When the device fails
Requests aren't retried, but you can submit them again.
- A failed write doesn't move the length, but may leave any of its bytes. Until the next mount, those beyond the length can show if a write or an extend moves the length past them.
- A failed punch or truncate leaves each byte that it was to zero in a partly covered block as before or zero. The punch still clears its whole blocks, while the truncate leaves the length and the blocks as they were.
- The volume keeps no list of bad blocks, so one is reused or taken again like any other.

**On a device that's going bad, mount read-only first, and copy your files off.** `mount` and syncs write to the log, so even one log block that takes no writes can make them all fail. A `mount` that does without an unreadable log block can also make the next mount need it.

A format or a mount tries each command up to five times, and then a failed read of several log blocks is followed by reads of one. The log has two halves, which take turns. An unreadable log block only stops a mount if it's one of these:
- It's the first block of either half, which says how old that half is.
- The newest half has used it, or it's the next one, which could hold another sync. The same goes for a newer half that a crash or a failure left unfinished.

A crash can leave bytes beyond a file's length, so `mount` reads each file's last block if that's partly used, and zeroes the rest if need be. If it can't, the mount still succeeds, and that file is *damaged*. Such a file can't grow, even once its bad block has been punched, but every other call works as the device allows. It stays damaged until a truncate of it succeeds, it's removed, or the next mount judges it afresh. A read-only mount finds no file damaged.

### How many extents a file gets
More extents only cost more commands: every call still works, and every free block can be used. The package never moves written data, or sends any command, to get fewer.

**A reservation in a file that has no blocks takes as few extents as the free space allows,** in whatever order you then fill it. So reserve a file whose size you know, in one call, before its first write. If you've just emptied the file, sync first, or it takes its old blocks again, however they lay.

**An unreserved file that's filled once,** in any order, ends with a handful of extents, or a few dozen on a device that's nearly full. There are two exceptions:
- If hundreds of files have grown and stopped, it may have to fill the gaps that they left, with an extent for each.
- Once anything has been removed, punched or truncated, it has no limit, and at worst gets an extent for each block. In a trial at 80% full, files of up to 10,000 blocks had up to 1946 when filled in random order, 11 when filled in order, and 2 when reserved.

A *recorder* is a file that's appended to, and that keeps only its newest data by punching the rest and syncing now and then. **Up to sixteen recorders keep at most 100 extents each, however long they run,** if each submits its appends in order, their rates are up to four times apart, and the volume is never more than 90% full. That needs no reserving, holds across mounts, and counts the extents of writes that have succeeded. Recorders that keep the same length of time usually have under 20. Trials beyond those conditions found this:
- Recorders had about 30 extents at 95% full, 90 at 98% and 200 at 99%.
- Appends that are submitted out of order can take a recorder to many hundreds.
- Having 256 recorders, or rates 100 times apart, made little difference.
- Each file that has stopped growing can cost a recorder three or four extents, so a few dozen can take it past 100.
- A volume that an older version or overfilling has cut up recovers as it's recorded over. At 90% full, that took about seven times as long as the recorders keep their data.

**No limit on extents holds beside a sparse file,** even for a recorder. Its blocks are spread out to leave room for its holes, which can cut up all of the free space. Then even a reservation may need hundreds.

### Time and space
The log takes 1.6% of a device with 4096-byte blocks, and 12% with 512-byte ones.
- **A format writes the whole log,** which is 16 GiB on 1 TiB of 4096-byte blocks.
- **A mount reads a block for each sync in the log,** which is 392 MiB after 100,000 syncs on that device. Its time and memory grow with those until the log is full. Mounting 250,000 extents took 0.2 s.
- A write took about 0.5 µs in order, 1.4 µs as a ragged append and 4 µs shuffled. That was with a million 4 KiB writes, 256 in flight, on a device that costs almost nothing (`stet build bench/main.stet -o tmp/bench`). An aligned write's bytes aren't copied, unless it has to be split.
- Now and then a sync writes out every extent, which takes time in proportion to their number. An extend's time is constant.
- A punch's or a truncate's time and memory grow with the extents and requests in its range, and not with its size. With 250,000 extents, a punch took 0.4 s, a truncate 0.1 s, and the sync that freed their blocks 0.1 s. If its file has requests in progress, a truncate also looks at each of the volume's requests that has been split.

## What's proved
The proofs are about what a volume keeps and what it asks of the device. They hold for every call that returns, in any order of completions and failures. `stet prove --list-claims` lists the claims. A *piece* is a part of a request that waits for its blocks by itself.

**Old contents stay hidden.**
- A block is unwritten when a write or a reservation gives it to a file. While a volume is mounted, it only becomes written when the device reports success for a write of all of it. It then always does, unless a punch or a truncate drops it.
- Requests only read blocks from the device that are written and are their own file's.
- Each byte that a write sends is the caller's, if the write covers it. Otherwise it's zero in an unwritten block, and in a written one it's what the device returned for that place.
- A read's result has the size that was asked for, up to the file's length. Each byte is one that the device returned for that place, or else zero.

**Requests keep their order, and don't wait needlessly.**
- Pieces that share a block go to the device one at a time, in the order that their requests were submitted.
- A piece only has blocks that its request's bytes are in. It only waits for earlier pieces that share one of them, and never for others by way of those.

**A mounted volume only changes a file as it was asked to.**
- A length only moves forward to the end of a write whose every block the device has reported as stored, or by an extend. It only moves back when a truncate of that file succeeds. A request fails if one of its commands does.
- An extend leaves its file with the greater of the two lengths. It sends no command, and changes no block, other length or request.
- A file that isn't removed only loses a block, or has one become unwritten, if a punch in progress covers all of it, or it's wholly beyond the length of a truncate in progress. No block is given back while a write is in line for it.
- At its turn, a piece of a punch leaves each whole block a hole or unwritten. For a partly covered block that's written, a punch or a truncate sends zeros in its range, and elsewhere what the device returned.
- A truncate that succeeds leaves its file with that length, no damage, and no block wholly beyond it. One that fails leaves the length and the extents as they were.

**No block is shared or lost.**
- Each data block is just one of these: at one place in one file, free, or waiting for a sync. That holds after replaying any log, too, and the volume's count of free blocks is right.
- A write or a reservation fills each hole with the block that the file gave back there, if no sync has freed it, and otherwise with a free one. A removal leaves nothing to take again.
- Splitting or joining extents changes no other block, and a file never has two that could be joined.

**These refusals are as the table says.**
- A refused call changes nothing.
- An extend, a punch and a truncate are refused exactly as it says, and so is a read of an existing file with no negative offset or size.
- A call that would change a file gets `read_only`, a write gets `damaged_file`, and a write or a reservation gets `file_busy`, exactly as it says. Those two only get `no_space` if their new blocks don't fit.

**The log is written in a safe order.** A *commit* is the work of one or more syncs: a flush, a write to the log, and another flush. It writes the latest changes, or a *snapshot* of all the files to the log's other half.
- A commit writes only after its first flush has succeeded, and touches no data block, and nothing that's been committed to the newest half.
- A sync succeeds, and blocks are freed, only once the last flush has succeeded. A commit covers just the syncs and given-back blocks that came before it began.
- A snapshot describes every file and block, and calls a block written only if it is. Each half has room for a record for every file and data block, and each record decodes to what was encoded. Replaying an extent's or a hole's record sets just the blocks that it names.

**A mount copes with failed commands.**
- When a mount or a format waits for a command, it makes at most five tries, only gives up after the fifth, and only succeeds if the last try did.
- A mount reads each half of the log until it ends, a block is rejected, or a read of one block fails. If one failed, it only succeeds if that half is older than the one that it replays. It leaves no block written that's wholly beyond its file's length.
- Once `mount` has turned to the files' blocks, no failed command makes it fail. It finds a file damaged only if the device failed on its last block. For each other file whose last block is written, the device has shown or stored zeros beyond the length.
- A file stays damaged until it's truncated or removed, and none becomes damaged while the volume is mounted.
- A read-only mount finds no file damaged, and neither it nor any later call sends a write or a flush.

## What's only tested
- **What you read back.** The proofs have no model of the device's contents. Nor do they show that a read's, a punch's or a truncate's pieces cover all of its range, that a punch gives its whole blocks back, or that an extend's added part reads as zeros.
- **What survives a crash.** The steps above aren't proved to add up to it. That includes that synced changes stay, that dropped bytes never come back, and that a reused block never shows one file's bytes in another. Nor is it proved that a sync logs every change, that a commit reads back whole or not at all, that the zeros after a file's end are durable before it grows, or that formatting is safe.
- **The rest of a mount.** That's which log blocks it rejects, which half it picks, which error it gives, that no other unreadable block stops it, and that every command is retried with the right blocks and bytes. It's also that a read-only mount recovers what `mount` would, and that its syncs fail.
- **The other refusals,** including that a write or a reservation is accepted exactly if it's valid and fits.
- **Where extents are placed,** and so how few a file or a recorder has. What `extents` and `free_blocks` return is only tested too.
- **That every request ends,** and that `poll` and `wait` pass on each completion and outcome. No loop is proved to end.

No call is proved not to panic. A panic follows from an index or a sum that's out of range, a commit that wouldn't fit in its half of the log, or a reply that has an unknown tag or the wrong kind or size. But a sync, a format or a mount takes a reply of the wrong kind as a failure.

tests/workload.tests runs random calls, failures, torn writes and crashes on disks of eight shapes, and checks every byte, length and block against the model in tests/model.tests. The other files in tests/ are named for their subjects. The scripts in test/ run recorders for up to 500,000 rounds, and make the largest read, punch, truncate and extend.

## Where things are in the code
directio.stet has the calls, and the rest is in core/. Claims are beside the code, and their lemmas are in core/proofs/. NOTES.md has the rules that a change has to keep.

| To see | Start with |
|-|-|
| Which blocks each file has | catalog.stet and file.stet, and retired.stet for those that wait for a sync |
| Which free blocks a file is given | placement.stet |
| How requests are cut into pieces, and take their turns | transfers.stet and line.stet, and edges.stet for partly covered blocks |
| What a sync writes | journal.stet, changes.stet, snapshot.stet and records.stet |
| How a volume is formatted or mounted | startup.stet, which uses recovery.stet, replay.stet, tails.stet and retrying.stet |
