# directio
Uncached file reads and writes, on a block device that finishes its commands in any order. A block's previous contents never show, even after a failed write or a crash.

Add it with `stet add PATH/TO/directio vendor/directio`, and then:

```stet
import vendor/directio { Volume }
import vendor/directio/device { Device, Geometry }
import vendor/directio/sim_disk { SimDisk }

fn main() {
  var disk = SimDisk.new(Geometry { block_size: 4096, block_count: 1000 }, leftover: '?', seed: 1)
  with Device = edit disk {
    var volume = Volume.format()
    volume.create(1)

    // These share no block, so they're in flight together.
    _ = volume.write(1, 9000, copy "world".bytes)
    _ = volume.write(1, 0, copy "hello".bytes)
    while volume.wait() is some(outcome) {
      if outcome.ending is :failed { Console.print("request {outcome.request} failed") }
    }

    _ = volume.sync()
    if volume.wait()?.ending != :synced { Console.print("the sync failed") }
  }

  disk.crash()
  with Device = edit disk {
    var volume = Volume.mount()
    _ = volume.read(1, 3, 4)
    if volume.wait()?.ending is some(:bytes(bytes)) {
      Console.print("{bytes.map(byte => Int(byte))}")  // [108, 111, 0, 0]: "lo", and no '?'
    }
  }
}
```

For a longer tour, which draws the extents as they split and merge, run `stet run demo/main.stet`.

| Call | What it does |
|-|-|
| `Volume.format(max_files)`, `Volume.mount()` | Make or recover a volume. They wait for the device. |
| `create(file)`, `remove(file)` | A file is named by a u32 that you choose. |
| `reserve(file, offset, size)` | Sets aside unwritten blocks, which read as zeros. |
| `write(file, offset, bytes)` | Submits a write, at any offset and of any size. The length moves when all of it has succeeded. |
| `read(file, offset, size)` | Submits a read, which stops at the length that the file has now. |
| `sync()` | Submits a sync, which makes durable all that has already ended. |
| `poll()`, `wait()` | Pass on the device's completions, and return a request's outcome. `poll` never waits. Held requests only move on during these calls. |
| `files()`, `length(file)`, `extents(file)`, `free_blocks()` | Say how things stand. |

`SimDisk` reorders commands, fails them at its `failure_rate`, tears writes and loses power. With `in_flight` and `finish`, you choose the order yourself. For another device, provide the port in device.stet, whose comment says what the volume relies on. The volume doesn't defend against a device that damages what it has flushed.

## How it works
- **Extents** (core/catalog.stet). A write first reserves unwritten blocks, in line with its file's other extents if those are free. They're converted only when the device reports success, and are never read before that. If you'll fill files in random order on a crowded device, `reserve` them first, or they can end up with thousands of extents.
- **Order** (core/transfers.stet). A request is cut into pieces, and only those on a busy block wait. So a stalled write delays nothing that doesn't touch its own blocks.
- **Edges** (core/edges.stet). The rest of a partly covered block is zeroed if it's unwritten, and read back first if it's written.
- **Crashes** (core/journal.stet). A sync flushes the data, logs the extents and lengths, and flushes again. The log takes 1.6% of a device with 4096-byte blocks, and 12% with 512-byte ones.

## Speed
`stet build bench/main.stet -o tmp/bench` builds a benchmark. With a million 4 KiB writes, 256 in flight, and a device that costs almost nothing, a write took about 0.5 µs in order, 1.4 µs as a ragged append and 4 µs shuffled. Mounting 250,000 extents took 0.2 s. The bytes of an aligned write that's in one piece are never copied. Now and then a sync writes out every extent, which takes time in proportion to their number.

## What's proved
- A range of bytes is mapped to exactly the blocks that hold it, and a write or reservation passes the range check exactly if it lies between 0 and 2^56.
- Padding keeps a write's bytes and adds only zeros. Keeping an edge changes only that edge, to the bytes that were read. Choosing between the two is only tested.
- A commit writes to the log only after its first flush has succeeded, and frees blocks only after its last. Removing a file frees nothing by itself.
- Each half of the log has room for a record for every file and every data block, and each record decodes to what was encoded.

## What's only tested
The rules in NOTES.md as a whole are tested, and not proved. tests/workload.tests runs random reads, writes, removals and syncs, with commands that finish in any order, fail and tear, and with crashes at any point, including during a mount or a format. It checks every byte that's read, and every length, against a plain file. It also stalls one write, and checks that every request that shares no block with it still ends. The extent map and the free space are each compared with a plain array.

Indexes, sums and the device's replies are checked at run time, and panic if they're wrong. So does releasing a block twice.
