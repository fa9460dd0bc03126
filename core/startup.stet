// Formatting a device. Unlike the rest of the package, this waits for each command in turn.

import ../device { Device }
import ./catalog { Catalog }
import ./journal { Head, Journal }
import ./layout { Layout }
import ./outcome { Outcome }
import ./records { Position }
import ./span { Span }

// How many of the log's blocks go in one command.
const batch = 256

pub table StartError | message: Str {
  too_small          | "blocks are under 64 bytes, or the log for max_files leaves none for data"
  device_failed      | "the device failed a command"
}

StartError is Shown {
  fn text(self) -> Text { @message }
}

pub data Started { layout: Layout, catalog: Catalog, journal: Journal }

// The first block is wiped first and written last, so a crash leaves the old volume, the new one
// or none. The log is wiped too, or an old volume's records could pass for this one's.
pub fn format(max_files: u32) -> Started {
  layout = Layout.plan(Device.geometry(), max_files) else fail StartError.too_small
  discard_completions()
  wipe(Span { start: 0, end: 1 }, layout)
  flush()
  wipe(Span { start: 1, end: layout.data_blocks().start }, layout)

  head = Head { is_second_half: true, position: Position { generation: 0 } }
  started = start(layout, Catalog.new(layout.data_blocks(), max_files), head)
  write(0, layout.first_block())
  flush()
  started
}

// Commits a snapshot, so that nothing is ever appended to a log that a crash has cut short.
fn start(layout: Layout, take catalog: Catalog, head: Head) -> Started {
  var journal = Journal.new(layout, head), outcomes = Deque<Outcome>()
  journal.sync(0, edit catalog)
  while outcomes.is_empty() {
    journal.complete(device.next_completion().reply, edit catalog, edit outcomes)
  }

  if outcomes[0].ending is :failed { fail StartError.device_failed }
  Started { layout, catalog, journal }
}

// A volume that was dropped may have left commands in flight.
fn discard_completions() {
  while Device.outstanding() > 0 { _ = device.next_completion() }
}

fn wipe(blocks: Span, layout: Layout) {
  for block in blocks.start..blocks.end by batch {
    write(block, List.filled(min(batch, blocks.end - block) * layout.block_size, 0))
  }
}

fn write(block: Int, take bytes: List<u8>) {
  Device.start_write(0, block, bytes)
  expect_done()
}

fn flush() {
  Device.start_flush(0)
  expect_done()
}

fn expect_done() {
  if device.next_completion().reply is not :done { fail StartError.device_failed }
}
