// Formatting and mounting. Unlike the rest of the package, this waits for each command in turn,
// and tries it again if it fails.

import ../device { Device, Interrupted, Reply }
import ./catalog { Catalog, last_block_is_a_hole }
import ./errors { StartError }
import ./file { File, FileId }
import ./journal { Head, Journal }
import ./layout { Layout, formatted_geometry }
import ./outcome { Outcome }
import ./records { Malformed, Position, Reader }
import ./replay { replay }
import ./span { Span, beyond }

// How many of the log's blocks go in one command.
const batch = 256

const max_tries = 5

// Only a read-only volume has no journal.
pub data Started { layout: Layout, catalog: Catalog, journal: Journal? }

pub spec fn Started.is_consistent(self) -> Bool {
  (@journal is not some(journal) or journal.layout == @layout)
    and @catalog.space.whole == @layout.data_blocks()
}

// The first block is wiped first and written last, so a crash leaves the old volume, the new one
// or none. The log is wiped too, or an old volume's records could pass for this one's.
pub fn format(max_files: u32) -> Started {
  claim if succeeds { result.is_consistent() and result.journal is not none }

  layout = Layout.plan(Device.geometry(), max_files) else fail StartError.too_small
  discard_completions()
  wipe(Span { start: 0, end: 1 }, layout)
  flush()
  wipe(Span { start: 1, end: layout.data_blocks().start }, layout)

  head = Head { is_second_half: true, position: Position { generation: 0 } }
  started = start(layout, Catalog.new(layout.data_blocks(), max_files), head)
  write_blocks(0, layout.first_block())
  flush()
  started
}

// Recovers the last commit that's whole. A mount that fails or crashes can just be tried again.
pub fn mount() -> Started {
  claim if succeeds { result.is_consistent() and result.journal is not none }

  // Once it turns to the files' blocks, only an interruption can stop it.
  claim if fails StartError(_) { zero_tail never called }

  // It reports all of the damage that it found.
  claim if succeeds {
    last zero_tails returned damaged and identical(result.catalog.damaged, damaged)
  }

  claim if succeeds { is_all_trimmed(result.catalog, result.layout) }

  (layout, catalog, head) = recover()
  var started = start(layout, catalog, head)
  damaged = zero_tails(started.catalog, layout)
  started.catalog.set_damaged(damaged)
  started
}

// No file can grow, so whatever a crash left beyond a length stays hidden without being zeroed.
pub fn mount_read_only() -> Started {
  claim if succeeds {
    result.is_consistent() and result.journal is none and result.catalog.damaged.is_empty()
  }

  claim if succeeds { is_all_trimmed(result.catalog, result.layout) }

  (layout, catalog, _) = recover()
  Started { layout, catalog, journal: none }
}

// No block that lies wholly beyond its file's length is written.
pub spec fn is_all_trimmed(catalog: Catalog, layout: Layout) -> Bool {
  every id, _ in catalog.files { is_trimmed(catalog, id, layout) }
}

pub spec fn is_trimmed(catalog: Catalog, id: FileId, layout: Layout) -> Bool {
  every block: Int {
    if catalog.length(id) is some(length) and block * layout.block_size >= length {
      not catalog.is_written(id, block)
    }
  }
}

// Reads the volume as its last whole commit left it. Both kinds of mount start with this.
fn recover() -> (Layout, Catalog, Head) {
  claim if succeeds { result.1.space.whole == result.0.data_blocks() }
  claim if succeeds {
    is_all_trimmed(result.1, result.0) and result.1.damaged.is_empty()
  }

  claim if succeeds { 0 <= result.2.position.blocks_used <= result.0.half_size }

  geometry = Device.geometry()
  if Layout.plan(geometry, 0) is none { fail StartError.not_a_volume }
  discard_completions()
  first_block = read_blocks(0, 1, geometry.block_size)
  if formatted_geometry(first_block) is some(formatted) and formatted != geometry {
    fail StartError.wrong_size
  }

  layout = Layout.from_first_block(first_block, geometry) else fail StartError.not_a_volume
  (replayed, head) = replay_log(layout) catch Malformed(_) { fail StartError.corrupt }

  var catalog = replayed
  ids = catalog.files.keys()
  for i, id in ids {
    invariant every done in ids[..i] { is_trimmed(catalog, done, layout) }

    proof last_block_is_a_hole(catalog, id)
    catalog.unwrite(id, beyond(catalog.open_file(id).length, layout.block_size))
  }

  (layout, catalog, head)
}

fn replay_log(layout: Layout) -> (Catalog, Head) {
  claim if succeeds {
    result.0.space.whole == layout.data_blocks() and result.0.damaged.is_empty()
  }

  claim if succeeds { 0 <= result.1.position.blocks_used <= layout.half_size }

  // It only succeeds if it has tried both halves, and what it couldn't read of them is all from
  // before the one that it replays.
  claim if succeeds {
    read_log(layout.half(false)) returned _ and read_log(layout.half(true)) returned _
  }

  claim if succeeds {
    every read_log(_, _) returned half {
      not half.is_cut_short
        or (half.reader.position.blocks_used > 0
          and half.reader.position.generation < result.1.position.generation)
    }
  }

  (first, second) = (read_log(layout.half(false), layout), read_log(layout.half(true), layout))
  is_second_half = second.has_commit()
    and (not first.has_commit() or first.is_before(second.reader.position.generation))

  newest = if is_second_half { second } else { first }
  position = newest.reader.position
  if first.may_hide_a_sync(newest) or second.may_hide_a_sync(newest) {
    fail StartError.device_failed
  }

  var catalog = Catalog.new(layout.data_blocks(), layout.max_files)
  for record in (newest.reader.committed_records() else fail Malformed {}) {
    replay(edit catalog, record)
  }

  catalog.find_rooms()
  (catalog, Head { is_second_half, position })
}

// As much of a half of the log as could be read. It's cut short if it stops at an unreadable block.
type Half { reader: Reader, is_cut_short: Bool }

fn Half.has_commit(self) -> Bool { @reader.committed_records() is not none }

// Only a half's first block can say how old it is, since each later one's checksum depends on that.
fn Half.is_before(self, generation: u64) -> Bool {
  @reader.position.blocks_used > 0 and @reader.position.generation < generation
}

// A half's snapshot replaces all earlier generations, but only once it's whole.
fn Half.may_hide_a_sync(self, newest: Half) -> Bool {
  @is_cut_short and not (newest.has_commit() and @is_before(newest.reader.position.generation))
}

// A batch that fails is read again a block at a time, since the log may end before its bad block.
fn read_log(half: Span, layout: Layout) -> Half {
  require half.start <= half.end

  claim if succeeds {
    0 <= result.reader.position.blocks_used <= half.end - half.start
  }

  // It only stops at the end of the half, at a block that isn't part of the log, or at one that
  // can't be read by itself.
  claim if succeeds {
    if result.is_cut_short {
      read_blocks(half.start + result.reader.position.blocks_used, 1) failed _
    } else {
      result.reader.position.blocks_used == half.end - half.start or Reader.push returned false
    }
  }

  var reader = Reader.new(), failed_end = half.start
  while reader.position.blocks_used < half.count() {
    at = half.start + reader.position.blocks_used
    count = if at < failed_end { 1 } else { min(batch, half.end - at) }
    blocks = read_blocks(at, count, layout.block_size) catch StartError(_) {
      if count == 1 { return Half { reader, is_cut_short: true } }
      failed_end = at + count
      continue
    }

    for i in 0..count {
      invariant reader.position.blocks_used == at - half.start + i

      if not reader.push(blocks.chunk(i, layout.block_size)) {
        return Half { reader, is_cut_short: false }
      }
    }
  }

  Half { reader, is_cut_short: false }
}

// Returns the damaged files, whose last blocks may still hold bytes beyond their lengths. The log
// isn't told of them, since every mount checks every file.
fn zero_tails(catalog: Catalog, layout: Layout) -> Set<FileId> fails Interrupted {
  // No file is passed over, and none is called damaged unless the device failed on it.
  claim if succeeds {
    every id, file in catalog.files {
      if result.has(id) { zero_tail(file) failed StartError(_) } else { zero_tail(file) returned _ }
    }
  }

  claim if succeeds {
    every id in result { catalog.files.has(id) }
  }

  var damaged = Set<FileId>()
  for id, file in catalog.files {
    zero_tail(file, layout) catch StartError(_) { damaged.add(id) }
  }

  damaged
}

// The commit that next moves the length flushes these zeros first.
fn zero_tail(file: File, layout: Layout) {
  spec last_block = file.length / layout.block_size

  // It only touches the file's last block, if that's written, and only zeroes what's past the
  // length.
  claim before read_blocks(first, count, _) {
    count == 1
      and file.extents.get(last_block) is some(placement)
      and placement.is_written
      and first == last_block + placement.shift
  }

  claim before write_blocks(first, bytes) {
    any read_blocks(same, _, _) returned stored {
      same == first and bytes.size == stored.size and every i, byte in bytes {
        byte == if i < file.length % layout.block_size { stored[i] } else { 0 }
      }
    }
  }

  // It only succeeds if the device has shown or stored zeros there.
  claim if succeeds and file.extents.get(last_block)?.is_written == true {
    write_blocks returned _ or any read_blocks(_, _, _) returned stored {
      every i, byte in stored { i < file.length % layout.block_size or byte == 0 }
    }
  }

  claim if fails StartError(_) { read_blocks failed _ or write_blocks failed _ }

  (last, used) = (file.length / layout.block_size, file.length % layout.block_size)
  placement = file.placement(last) else return
  if not placement.is_written { return }

  var block = read_blocks(last + placement.shift, 1, layout.block_size)
  if block[used..].all(byte => byte == 0) { return }
  block[used..].fill(0)
  write_blocks(last + placement.shift, block)
}

// Commits a snapshot, so that nothing is ever appended to a log that a crash has cut short. If
// only the program crashed, the newest commit may not be durable yet, but this one's first flush
// makes it so before the other half is overwritten.
fn start(layout: Layout, take catalog: Catalog, head: Head) -> Started {
  proved require catalog.space.whole == layout.data_blocks()
  proved require 0 <= head.position.blocks_used <= layout.half_size

  claim if succeeds {
    result.is_consistent()
      and result.journal is not none
      and result.layout == layout
      and identical(result.catalog.files, catalog.files)
  }

  // The journal is only told that a command is done once a wait for that one has succeeded.
  claim before Journal.complete(_, _, _, _) {
    wait_for_success.calls.size == Journal.complete.calls.size + 1
      and last wait_for_success returned :done
  }

  var journal = Journal.new(layout, head), outcomes = Deque<Outcome>()
  journal.sync(0, edit catalog)
  while outcomes.is_empty() {
    expect_done(() => journal.start_again())
    journal.complete(:done, edit catalog, edit outcomes)
  }

  Started { layout, catalog, journal }
}

// A volume that was dropped may have left commands in flight.
fn discard_completions() {
  while Device.outstanding() > 0 { _ = device.next_completion() }
}

fn wipe(blocks: Span, layout: Layout) {
  for block in blocks.start..blocks.end by batch {
    write_blocks(block, List.filled(min(batch, blocks.end - block) * layout.block_size, 0))
  }
}

fn read_blocks(block: Int, count: Int, block_size: Int) -> List<u8> {
  Device.start_read(0, block, count)
  reply = wait_for_success(is_read: true, () => Device.start_read(0, block, count))
  :bytes(bytes) = reply else panic("a read that succeeds gives bytes")
  if bytes.size != count * block_size { panic("the device's reply doesn't suit its command") }
  bytes
}

fn write_blocks(block: Int, bytes: List<u8>) {
  Device.start_write(0, block, bytes)
  expect_done(() => Device.start_write(0, block, bytes))
}

fn flush() {
  Device.start_flush(0)
  expect_done(() => Device.start_flush(0))
}

fn expect_done(start_again: fn()) { _ = wait_for_success(is_read: false, start_again) }

// Waits for the command in flight, and starts it again while it fails. Repeating just that command
// is enough: a write that succeeds replaces what its failed tries tore, and a flush that succeeds
// covers all that they would have.
fn wait_for_success(is_read: Bool, start_again: fn()) -> Reply {
  // It only gives up after five tries, and only succeeds if the last try did.
  claim device.next_completion.calls.size <= 5
  claim if fails StartError(_) { device.next_completion.calls.size == 5 }
  claim if succeeds {
    last device.next_completion returned completion
      and completion.reply == result
      and if is_read { result is :bytes(_) } else { result is :done }
  }

  for tries in 1..=max_tries {
    reply = device.next_completion().reply
    has_succeeded = if is_read { reply is :bytes(_) } else { reply is :done }
    if has_succeeded { return reply }
    if tries < max_tries { start_again() }
  }

  fail StartError.device_failed
}
