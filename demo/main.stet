// Writes a file out of order, on a disk that's full of someone else's question marks, and then cuts
// the power with a write in flight.

import directio { Volume }
import directio/device { Device, Geometry }
import directio/sim_disk { SimDisk }

const block_size = 512
const log_file: u32 = 1

// A character for each block, and a bar between extents.
fn picture(volume: Volume) -> Text {
  volume.extents(log_file)
    .map(extent => (if extent.is_written { "#" } else { "-" }).repeat(extent.count))
    .join("|")
}

fn write_in_any_order(edit volume: Volume) {
  volume.reserve(log_file, 0, 12 * block_size)
  for part in 0..6 {
    _ = volume.write(log_file, part * 2 * block_size, List.filled(2 * block_size, u8('a' + part)))
  }

  Console.print("{Device.outstanding()} writes in flight: {picture(volume)}")
  while volume.wait() is some(outcome) {
    Console.print(
      "write {outcome.request} ended: {picture(volume)}, length {volume.length(log_file)}"
    )
  }
}

// Waits until every request has ended, and prints what the reads found, with a dot for each zero.
fn finish_all(edit volume: Volume) {
  while volume.wait() is some(outcome) {
    match outcome.ending {
      :bytes(bytes) => Console.print("read {bytes.replace([0], ".").utf8_lossy()}")
      :written | :synced => {}
      :failed => Console.print("request {outcome.request} failed")
    }
  }
}

fn main() {
  var disk = SimDisk.new(Geometry { block_size, block_count: 1000 }, leftover: '?', seed: 3)
  end = 12 * block_size
  with Device = edit disk {
    var volume = Volume.format()
    volume.create(log_file)
    write_in_any_order(edit volume)

    // These share a block, so they take turns. The rest of that block is zeroed.
    _ = volume.write(log_file, end + 4, copy "hello there".bytes)
    _ = volume.write(log_file, end + 10, copy "world".bytes)
    finish_all(edit volume)

    // The length and a sync only cover writes that have ended, so these come after the wait.
    _ = volume.read(log_file, end - 4, 100)
    _ = volume.sync()
    finish_all(edit volume)
    _ = volume.write(log_file, end + 15, List.filled(2000, u8('x')))
  }

  disk.crash()
  with Device = edit disk {
    var volume = Volume.mount()
    Console.print("after a crash: {picture(volume)}, length {volume.length(log_file)}")
    _ = volume.write(log_file, end + 20, ['!'])
    finish_all(edit volume)
    _ = volume.read(log_file, end - 4, 100)
    finish_all(edit volume)
  }
}
