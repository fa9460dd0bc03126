# directio
Uncached file reads and writes, on a block device that finishes its commands in any order. A block's previous contents never show, even after a failed write or a crash.

Add it with `stet add PATH/TO/directio vendor/directio`, and then:

```stet
import vendor/directio { Volume }
import vendor/directio/device { Device, Geometry }
import vendor/directio/sim_disk { SimDisk }

fn main() {
  var disk = SimDisk.new(Geometry { block_size: 4096, block_count: 1000 }, leftover: '?', seed: 1)
  with Device = edit disk {
    var volume = Volume.format()
    volume.create(1)

    // These share no block, so they're in flight together.
    _ = volume.write(1, 9000, copy "world".bytes)
    _ = volume.write(1, 0, copy "hello".bytes)
    while volume.wait() is some(outcome) {
      if outcome.ending is :failed { Console.print("request {outcome.request} failed") }
    }

    _ = volume.sync()
    if volume.wait()?.ending != :synced { Console.print("the sync failed") }
  }

  disk.crash()
  with Device = edit disk {
    var volume = Volume.mount()
    _ = volume.read(1, 3, 4)
    if volume.wait()?.ending is some(:bytes(bytes)) {
      Console.print("{bytes.map(byte => Int(byte))}")  // [108, 111, 0, 0]: "lo", and no '?'
    }
  }
}
```

For a longer tour, which draws the extents as they split and merge, run `stet run demo/main.stet`.

| Call | What it does |
|-|-|
| `Volume.format(max_files)`, `Volume.mount()` | Make or recover a volume. They wait for the device. |
| `Volume.mount_read_only()` | Recovers a volume [without writing to the device](#mounting-read-only). |
| `create(file)`, `remove(file)` | A file is named by a u32 that you choose. |
| `reserve(file, offset, size)` | Sets aside unwritten blocks, which read as zeros. The length stays. |
| `extend(file, length)` | Moves a file's length forward, without writing or taking a block. |
| `write(file, offset, bytes)` | Submits a write, at any offset and of any size. The length moves when all of it has succeeded. |
| `read(file, offset, size)` | Submits a read, which stops at the length that the file has now. Its whole result is held in memory, holes included. If that would be more than 2^30 bytes, it's refused with `too_large`, after any other refusal. The limit is for each read, so several need that much memory each. |
| `punch(file, offset, size)` | Submits a punch, which makes a range zeros and gives its whole blocks back. The length stays. |
| `truncate(file, length)` | Submits a truncate, which shortens a file and gives back the blocks beyond that length. |
| `sync()` | Submits a sync, which makes durable all that has already ended. |
| `poll()`, `wait()` | Pass on the device's completions, and return a request's outcome. `poll` never waits. Held requests only move on during these calls. |
| `files()`, `damaged_files()`, `length(file)`, `extents(file)`, `free_blocks()` | Say how things stand. |

`SimDisk` reorders commands, fails them at its `failure_rate`, tears writes and loses power. With `in_flight` and `finish`, you choose the order yourself. For another device, provide the port in device.stet, whose comment says what the volume relies on. A device that silently changes what it has flushed is outside what the package promises: a changed log can lose synced changes without warning, and show one file's bytes in another.

## How many extents a file gets
**A reservation in a file that has no blocks takes as few extents as the free space allows.** That's one if any free run is large enough, in whatever order you then fill it. So `reserve` a file whose size you know, in one call, before its first write. If you've just emptied the file, sync first, or it [takes its old blocks again](#giving-blocks-back), however they lay.

The package can't know how large an unreserved file will be, so that gets less:
- **While nothing has been removed, punched or truncated,** a file that's filled once, in any order, ends with a handful of extents, or a few dozen on a device that's nearly full. But if hundreds of files have grown, stopped and left their room unused, a later one may have to fill those gaps, with an extent for each.
- **Once space is being reused,** only [recorders](#giving-blocks-back) have a limit. A file that's filled in random order can get thousands of extents, and at worst one for each block. In a trial that removed old files to stay under 80% full, files of up to 10,000 blocks had up to 1946. They had at most 11 when they were filled in order, and 2 when they were reserved.

**No limit on extents holds beside a sparse file,** even for a recorder. Its blocks are spread out to leave room for its holes, which can cut up all of the free space. A reservation still takes as few extents as it can, but that may be hundreds.

More extents only cost more commands. Every call still works, and every free block can be used.

## Lengthening a file
`extend(file, length)` gives a file that length if it's shorter, and otherwise succeeds and changes nothing. Like `reserve`, it's done when it returns, and has no request number or outcome. To fill a file's pages in any order and read any of them meanwhile, call `reserve(file, 0, size)` and then `extend(file, size)`. For a sparse file, leave out the first, but see what that [costs other files](#how-many-extents-a-file-gets).
- It sends no command and takes no block, so it works on a full volume. Holes stay holes, and reserved blocks stay reserved.
- The added part reads as if a write further on had moved the length: zeros, wherever you wrote nothing. So it may show bytes that a failed write has left there since the mount.
- Requests in progress carry on. A later read stops at the new length, and sees every write that was submitted before it. A write that ends later moves the length only if it reaches further.
- The new length is durable once a later sync succeeds. Until then, a crash may undo it.
- Its refusals, in order, are `out_of_range` for a length below 0 or above 2^56, `no_such_file`, `file_busy` while the file has a truncate in progress, whatever the length, and `damaged_file` if it would lengthen a [damaged file](#when-commands-fail).

## Giving blocks back
A punch or a truncate ends as `written` or `failed`, and needs no free block. The blocks that it gives back take no command, and are free once a later sync succeeds. That sync also makes it durable, and until then a crash may undo any part of it.

**Until a sync has freed a block, a write or a reservation at the same place in that file takes it again.** So a file that reuses its pages, or truncates and then appends, keeps its extents. The block is unwritten, like any new one, but needs no free block, and doesn't lower `free_blocks()`. A file that's created with a removed file's number is another file, and can't take that one's blocks.
- The write goes to the same place on the device. So if a crash undoes the punch or the truncate, each byte of that block may be as before, zero, or the write's. Sync in between if that matters.
- A bad block is taken again like any other.

**A volume that has been punched or truncated isn't safe to mount with an older version** of this package, from before those calls. That may call the log corrupt, or miss a shorter length.

A recorder keeps only its newest data by punching the rest now and then. Its offsets keep growing, and what it dropped reads as zeros:

```stet
import vendor/directio { FileId, Volume }

data DeviceFailed {}

fn finish_all(edit volume: Volume) {
  while volume.wait() is some(outcome) {
    if outcome.ending is :failed { fail DeviceFailed {} }
  }
}

fn keep_newest(edit volume: Volume, file: FileId, size: Int) {
  finish_all(edit volume)  // The length only counts the writes that have ended.
  _ = volume.punch(file, 0, max(0, volume.length(file) - size))
  finish_all(edit volume)  // A sync only covers a punch that has ended.
  _ = volume.sync()
  finish_all(edit volume)
}
```

**Up to sixteen recorders keep at most 100 extents each, however long they run,** if each submits its appends in order, their rates are up to four times apart, the volume is never more than 90% full, and it has no sparse file. That needs no reserving, and holds across mounts. It counts the extents of writes that have succeeded, and is tested and not proved. Recorders that keep the same length of time usually have under 20. Beyond that limit, every call still works and every free block can be used, but a playback may take more commands:
- **A fuller volume** settles at more extents. In trials, recorders had about 30 at 95% full, 90 at 98% and 200 at 99%.
- **Appends that are submitted out of order** can take a recorder to many hundreds. The device may finish them in any order.
- **More recorders, or rates further apart,** made little difference in trials with 256 files, and with rates 100 times apart.
- **Files that have stopped growing** cut up the space around them. Each can cost a recorder up to three or four extents, so a few dozen can take it past 100.
- **A volume that's already worn,** by an older version or by being too full, recovers as it's recorded over. At 90% full, that took about seven times as long as the recorders keep their data.

**A punch** can reach beyond the length, and is refused with `out_of_range` and `no_such_file` as a write is.
- Each block that's wholly in its range becomes a hole, whether it was written or only reserved. A partly covered block stays, and that part of it is zeroed.
- On each block, it takes its turn as a write does, and the block stays the file's until then. If a later write or reservation covers the block by that turn, it's cleared but kept.
- If the device fails on a partly covered block, the punch fails, and each of those bytes is as before or zero. Its whole blocks are still cleared.

**A truncate** is the only way that a length moves back. To return an unused reservation, truncate a file to the length that it has.
- If it cuts through a written block, it zeroes the rest of that block. If the device fails there, the truncate fails, the length and the blocks stay, and each of those bytes is as before or zero.
- Its blocks are the one that byte number `length` falls in, and all later ones. It's refused with `file_busy` if the range of a request in progress touches one, or if the file has another truncate in progress.
- While it's in progress, a read, write, punch or reservation that touches one of its blocks is refused with `file_busy`, and so is extending or removing the file. A read's range is first cut at the file's length. Requests on earlier blocks carry on.
- Its refusals, in order, are `out_of_range`, `no_such_file`, `file_busy`, and `past_end` for a length greater than the file's. In the other calls too, `file_busy` comes straight after the first two.

## When commands fail
A mount or a format tries a failed command again, up to five tries in all. If all five fail, it fails with `device_failed`, unless the command was for a file's block, or was a read of the log that it can do without. Reads, writes, punches, truncates and syncs don't retry: they end as `failed`, and you can submit them again.

**An unreadable log block** only stops either mount if it can't otherwise tell what you last synced. A read of several log blocks that has failed five times is followed by reads of one block, with five tries each. The log has two halves, which take turns, and a mount fails with `device_failed` if it can't read one of these:
- The first block of either half, which says how old that half is.
- A block that the newest half has used, or the one after those, which could hold another sync. The same goes for a newer half that a crash or a failure left unfinished.

The log doesn't steer round a block that a mount did without, and `mount` itself writes to the other half. So the next mount may need that block, and fail. On a device that's going bad, [mount read-only](#mounting-read-only) first, and copy your files off.

A crash can leave bytes beyond a file's length, so a mount reads each file's last block if that's partly used, and zeroes the rest of it if need be. If it can't do so in five tries, the mount still succeeds, and that file is *damaged*:
- `damaged_files()` lists those files, in ascending order.
- A damaged file keeps its length and blocks. It can be read, reserved, punched, truncated, removed, and written within its length, and each request ends as the device allows.
- A write that would move its length is refused with `damaged_file`, which comes after `out_of_range` and `file_busy`, and before `no_space`. An empty write still succeeds.
- So is an extend that would move its length, since that could show what the crash left, and that's so even once its bad block has been punched. One that wouldn't still succeeds.
- It stays damaged until a truncate of it succeeds, it's removed, or the next mount comes, which judges every file afresh.

## A device that has changed its size
If the device holds a volume that was formatted for another number or size of blocks, either mount fails with `wrong_size`, and writes nothing. The volume mounts again once the device has its old shape. `not_a_volume` means that the device was never formatted, that its first block is damaged, or that it's too small for any volume.

## Mounting read-only
`mount` writes to the log, so it fails with `device_failed` if the device has stopped taking writes, or even if one log block has. To copy your files off, use `Volume.mount_read_only()`. It recovers what `mount` would, with the same retries and errors, but sends no write or flush, then or later.
- Reads, and the calls that say how things stand, work as usual. No file is damaged.
- `create`, `remove`, `reserve`, `extend`, `write`, `punch` and `truncate` are refused with `read_only`, which comes before every other refusal on this page.
- A sync ends as `failed`.

## How it works
- **Extents** (core/catalog.stet). A write first reserves unwritten blocks, in line with its file's other extents if it could join one of them. They're converted only when the device reports success, and are never read before that.
- **Placement** (core/space.stet). A new extent is given room to grow: half of the largest free run, or with more than four files, eight times what comes before it in its file. A reservation that doesn't fit in one run takes the largest ones first. An append first looks for an *idle* run, which was given back and which no file is growing into, and takes it from its start. So recorders reuse runs whole, and don't cut them finer each time round.
- **Order** (core/line.stet and core/transfers.stet). A request is cut into pieces, and only those on a busy block wait. So a stalled write delays nothing that doesn't touch its own blocks.
- **Edges** (core/edges.stet). The rest of a partly covered block is zeroed if it's unwritten, and read back first if it's written.
- **Punches and truncates** (core/transfers.stet, core/outgoing.stet and core/retired.stet). A punch's whole blocks stand in line apart from its partly covered ones, which are writes of zeros. A truncate punches the rest of the block that it cuts, and then drops the later ones. A block that's given back is remembered with its place, until a sync frees it.
- **Crashes** (core/journal.stet). A sync flushes the data, logs the extents and lengths, and flushes again. The log takes 1.6% of a device with 4096-byte blocks, and 12% with 512-byte ones.

## Speed
`stet build bench/main.stet -o tmp/bench` builds a benchmark. With a million 4 KiB writes, 256 in flight, and a device that costs almost nothing, a write took about 0.5 µs in order, 1.4 µs as a ragged append and 4 µs shuffled. Mounting 250,000 extents took 0.2 s. The bytes of an aligned write that's in one piece are never copied. Now and then a sync writes out every extent, which takes time in proportion to their number. A mount's time and memory also grow with the number of syncs, until the log is full.

An extend's time doesn't depend on the length, the extents or the requests in progress. A punch's or a truncate's time and memory grow with the extents and requests in its range, and not with its size. With 250,000 extents, a punch took 0.4 s and a truncate 0.1 s, and the sync that freed their blocks 0.1 s. If its file has requests in progress, a truncate also looks once at each of the volume's requests in progress that was cut into pieces.

## What's proved
These hold for every call that returns, in any order of completions and failures. The proofs are about what the volume keeps and what it asks of the device. They have no model of the device's contents, so the last step, from these to what a user reads back, is only tested. What `extents` and `free_blocks` return is only tested too.

A *piece* is a part of a request that waits for its blocks by itself. That a read's, a punch's or a truncate's pieces cover all of its range is only tested. A gap there would give zeros in place of data, or leave bytes that should have gone.

**Old contents stay hidden**
- A block is unwritten when a write or a reservation gives it to a file. While a volume is mounted, a block only becomes written when the device reports success for a write of that whole block. It then always does, unless a punch or a truncate drops it.
- Requests only read blocks from the device that are written and are their own file's.
- Each byte that a write sends is the caller's, if the write covers it. Otherwise it's zero in an unwritten block, and in a written one it's what the device returned for that place.
- A read of an existing file, with no negative offset or size, is accepted exactly if it touches no block of a truncate in progress, and its result would be at most 2^30 bytes.
- A read's result has the size that was asked for, up to the file's length. Each byte is one that the device returned for that place, or else zero.

**Order,** for punches as well as reads and writes
- Pieces that share a block go to the device one at a time, in the order that their requests were submitted.
- A piece only waits for earlier pieces that share a block with it, and never for others by way of those. It only has blocks that its request's bytes are in.

**Lengths**
- While a volume is mounted, a file's length only moves forward to the end of a write for which the device has reported every block as stored, or to the length of an extend that succeeds. It only moves back when a truncate of that file succeeds. A request fails if one of its commands does.
- An extend is refused exactly as described above, and otherwise leaves its file with the greater of the two lengths. It sends no command, and changes no block, no other file's length, no damaged file's length and no request or sync in progress. That the added part reads as zeros, and that the length survives a crash after a sync, is only tested.

**Punches and truncates**
- While a volume is mounted, a file that isn't removed only loses a block, or has one become unwritten, if a punch in progress covers all of it, or it's wholly beyond the length of a truncate in progress. No block is given back while a write is in line for it.
- At its turn, a piece of a punch leaves each whole block a hole or unwritten. For a partly covered block that's written, a punch or a truncate sends zeros in its range, and elsewhere what the device returned. That a punch gives each whole block back, unless a later write or reservation covers it, is only tested.
- A truncate that succeeds leaves its file with that length, no damage, and no block wholly beyond it. One that fails leaves the length and the extents as they were, though it may have zeroed bytes in the block that it cuts.
- A punch and a truncate are refused exactly as described above. A read, a write or a reservation gets `file_busy` exactly as described there.

**Blocks**
- Each data block is just one of these: at one place in one file, free, or removed or given back and waiting for a sync. That holds after replaying any log, too.
- A write or a reservation fills each hole with the block that the file gave back there, if no sync has freed it, and otherwise with a free one. So it never gets one that's waiting for a sync and came from another place or file. A removal leaves nothing to take again.
- Splitting or joining extents changes no other block, and a file never has two extents that could be joined. The volume's count of free blocks is right.
- A call that's refused changes nothing.
- A write or a reservation is only refused with `no_space` if it needs more new blocks than are free, not counting those that it can take again. The rest is only tested: that it's always refused then, when it gets `out_of_range` or `no_such_file`, and that a valid one that fits is accepted.

**The log.** A *commit* is the work of one or more syncs: a flush, a write to the log, and another flush. It writes the latest changes, or a *snapshot* of all the files to the log's other half.
- A commit writes to the log only after its first flush has succeeded. That write touches no data block, and nothing that's been committed to the newest half of the log.
- A sync succeeds, and blocks are freed, only once a commit's last flush has succeeded. A commit covers just the syncs, removals and given-back blocks that came before it began.
- A snapshot describes every file and block, and calls a block written only if it is. Replaying an extent's or a hole's record sets just the blocks that it names.
- A mount reads each half of the log until it ends, a block is rejected, or a read of one block fails. If one failed, it only succeeds if that half's earlier blocks show it to be older than the half that it replays. Which blocks it rejects is only tested, and so is that no other unreadable block stops it. It leaves no block written that's wholly beyond its file's length.
- Each half of the log has room for a record for every file and every data block, and each record decodes to what was encoded.

**Retries and damage**
- When a mount or a format waits for a command, it makes at most five tries, only gives up after the fifth, and only succeeds if the last try did. That every command is waited for in this way, and that each try sends the device the right blocks and bytes, is only tested.
- Once a mount has turned to the files' blocks, no failed command makes it fail. It finds a file damaged only if the device failed on that file's last block. For each other file whose last block is written, it has read zeros beyond the length, or has asked for zeros to be written there and been told that they were.
- A write is refused with `damaged_file` exactly if it's in range, isn't empty or refused with `read_only` or `file_busy`, and ends beyond the length of a damaged file. A file stays damaged until it's truncated or removed, and no file becomes damaged while the volume is mounted.

**Read-only mounts**
- A read-only mount sends no write or flush, and nor does any later call on its volume. It finds no file damaged.
- A call that would change a file is refused with `read_only` exactly if the volume was mounted read-only. That it recovers what `mount` would, and that its syncs fail, is only tested.

The claims are beside the code, and their lemmas are in core/proofs/. `stet prove --list-claims` lists them.

## What's only tested
- **What survives a crash.** The steps above are proved, but not that they add up to it. That includes that dropped bytes never come back, and that a block that's given back or taken again never shows one file's bytes in another. Nor is it proved that a sync writes every change to the log, that a commit reads back whole or not at all, that a mount picks the right half, that the zeros at the end of a file's last block are durable before the file grows, or that formatting is safe.
- **That every request ends,** and that `poll` and `wait` pass on each completion and outcome. No loop is proved to end, and no call is proved not to panic.
- **Where extents are placed,** and so how few a file or a recorder has.

tests/workload.tests runs random reads, writes, reservations, extends, punches, truncates, removals and syncs on disks of eight shapes, with blocks of 64 to 4096 bytes. Commands finish in any order, fail and tear into any mix of old and new bytes, and the power fails at any point, including during a mount or a format. It checks every byte that's read, every length, which blocks each file has or takes again, how many are free, and every `no_space`, `file_busy` and `past_end` against a plain file. It also stalls one write, and checks that every request that shares no block with it still ends, and compares a read-only mount with an ordinary one. tests/long_log.tests mounts and wipes logs of up to 601 blocks, which take several commands. tests/retries.tests fails each command of a mount or a format up to five times, and compares it with one that met no failure. tests/unreadable_log.tests makes any of the log's blocks unreadable, and checks just when a mount fails. tests/resized.tests mounts volumes on devices of other shapes. tests/damage.tests makes any of the files' blocks stay bad, through several crashes, and checks just which files are damaged and what each one shows. tests/few_extents.tests fills large files in any order, alone or among hundreds of small ones, and counts their extents, and compares reservations with the fewest free runs that would hold them. test/long_recordings.stet counts those of recorders for up to 500,000 rounds. test/random_recordings.stet draws recorders of every kind within the limit, and takes each set 30 times round the device. test/mixed_recordings.stet runs them beside other files, with headers and on a worn volume. tests/old_volume.tests mounts a volume that was written before blocks could be given back. test/largest_read.stet makes a read of 2^30 bytes, test/largest_punch.stet punches, rewrites and truncates 2^56 bytes with 200,000 extents, and test/largest_extend.stet extends a file to 2^56 bytes with 200,000 writes in flight.

## What's checked at run time
Indexes and sums panic if they're out of range. So does a reply to a read or a write that's of the wrong kind or size, or that has an unknown tag, and a commit that wouldn't fit in its half of the log. A sync, a format or a mount takes a reply of the wrong kind as a failure, and a mount panics at a read of the wrong size.
