// A device whose reply to a read has the wrong number of bytes. Too few could pass for zeros or for
// the end of the log, and too many could show a block that wasn't asked for.

import directio { Volume }
import sim
import tasks
import directio/device { Completion, Device }
import ../test/calls { new_disk }

// Passes everything on, but changes the size of one read's reply.
type Resizer { reads_to_skip: Int, change: Int }

Resizer is Device {
  forward geometry, start_read, start_write, start_flush, outstanding, poll

  fn wait(edit self) -> Device.wait {
    :ok(completion) = Device.wait() else panic("the disk always answers")
    :bytes(bytes) = completion.reply else return :ok(completion)
    @reads_to_skip -= 1
    size = if @reads_to_skip == -1 { bytes.size + @change } else { bytes.size }
    :ok(Completion {
      ..completion,
      reply: :bytes(List.filled_by(size, i => bytes.get(i) else '?')),
    })
  }
}

// It reads the first block, both halves of the log, the file's last block, an edge and the file.
fn mount_write_and_read(resizer: Resizer) -> Text {
  with Device = new_disk(block_size: 128, block_count: 100) {
    var volume = Volume.format(max_files: 4)
    volume.create(1)
    _ = volume.write(1, 0, copy "abc".bytes)
    _ = volume.wait()
    _ = volume.sync()
    _ = volume.wait()

    with Device = copy resizer {
      volume = Volume.mount()
      _ = volume.write(1, 1, ['X'])
      _ = volume.wait()
      _ = volume.read(1, 0, 999)
      :bytes(bytes) = volume.wait()?.ending else return "failed"
      bytes.utf8_lossy()
    }
  }
}

expect mount_write_and_read(Resizer { reads_to_skip: 6, change: -128 }) == "aXc"

test "a reply of the wrong size is a panic, whatever the read was for" {
  sim.allow_panics(1)
  resizer = Resizer { reads_to_skip: each(0..6), change: each(-128, -1, 1, 128) }
  expect tasks.isolated(() => mount_write_and_read(resizer)) fails tasks.StopReport {
    reason: :panic,
    ..,
  }
}
