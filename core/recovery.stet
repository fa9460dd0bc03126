// Reads a volume's first block and its log, and never writes.

import ../device { Device }
import ./catalog { Catalog, last_block_is_a_hole }
import ./errors { StartError }
import ./file { FileId }
import ./journal { Head }
import ./layout { Layout, formatted_geometry }
import ./records { Malformed, Reader }
import ./replay { replay }
import ./retrying { blocks_per_command, discard_completions, read_blocks }
import ./span { Span, beyond }

pub data Recovered { layout: Layout, catalog: Catalog, head: Head }

// The files' blocks are the layout's data blocks, and the head is within its half of the log.
pub spec fn Recovered.is_consistent(self) -> Bool {
  @catalog.space.whole == @layout.data_blocks()
    and 0 <= @head.position.blocks_used <= @layout.half_size
}

// No block that lies wholly beyond its file's length is written.
pub spec fn is_all_trimmed(catalog: Catalog, layout: Layout) -> Bool {
  every id, _ in catalog.files { is_trimmed(catalog, id, layout) }
}

pub spec fn is_trimmed(catalog: Catalog, id: FileId, layout: Layout) -> Bool {
  every block: Int {
    if catalog.length(id) is some(length) and block * layout.block_size >= length {
      not catalog.is_written(id, block)
    }
  }
}

// Reads the volume as its last whole commit left it. Both kinds of mount start with this.
pub fn recover() -> Recovered {
  claim if succeeds { result.is_consistent() and result.catalog.damaged.is_empty() }
  claim if succeeds { is_all_trimmed(result.catalog, result.layout) }

  geometry = Device.geometry()
  if Layout.plan(geometry, 0) is none { fail StartError.not_a_volume }
  discard_completions()
  first_block = read_blocks(0, 1, geometry.block_size)
  if formatted_geometry(first_block) is some(formatted) and formatted != geometry {
    fail StartError.wrong_size
  }

  layout = Layout.from_first_block(first_block, geometry) else fail StartError.not_a_volume
  var recovered = replay_log(layout) catch Malformed(_) { fail StartError.corrupt }

  // A write may have been logged for some of its blocks, without having moved the length.
  edit catalog = recovered.catalog
  ids = catalog.files.keys()
  for i, id in ids {
    invariant every done in ids[..i] { is_trimmed(catalog, done, layout) }

    proof last_block_is_a_hole(catalog, id)
    catalog.unwrite(id, beyond(catalog.open_file(id).length, layout.block_size))
  }

  recovered
}

fn replay_log(layout: Layout) -> Recovered {
  claim if succeeds {
    result.layout == layout and result.is_consistent() and result.catalog.damaged.is_empty()
  }

  // It only succeeds if it has tried both halves, and what it couldn't read of them is all from
  // before the one that it replays.
  claim if succeeds {
    read_log(layout.half(false)) returned _ and read_log(layout.half(true)) returned _
  }

  claim if succeeds {
    every read_log(_, _) returned half {
      not half.is_cut_short
        or (half.reader.position.blocks_used > 0
          and half.reader.position.generation < result.head.position.generation)
    }
  }

  (first, second) = (read_log(layout.half(false), layout), read_log(layout.half(true), layout))
  is_second_half = second.has_commit()
    and (not first.has_commit() or first.is_before(second.reader.position.generation))

  newest = if is_second_half { second } else { first }
  position = newest.reader.position
  if first.may_hide_a_sync(newest) or second.may_hide_a_sync(newest) {
    fail StartError.device_failed
  }

  var catalog = Catalog.new(layout.data_blocks(), layout.max_files)
  for record in (newest.reader.committed_records() else fail Malformed {}) {
    replay(edit catalog, record)
  }

  catalog.find_rooms()
  Recovered { layout, catalog, head: Head { is_second_half, position } }
}

// As much of a half of the log as could be read. It's cut short if it stops at an unreadable block.
type Half { reader: Reader, is_cut_short: Bool }

fn Half.has_commit(self) -> Bool { @reader.committed_records() is not none }

// Only a half's first block can say how old it is, since each later one's checksum depends on that.
fn Half.is_before(self, generation: u64) -> Bool {
  @reader.position.blocks_used > 0 and @reader.position.generation < generation
}

// A half's snapshot replaces all earlier generations, but only once it's whole.
fn Half.may_hide_a_sync(self, newest: Half) -> Bool {
  @is_cut_short and not (newest.has_commit() and @is_before(newest.reader.position.generation))
}

// If a read of several blocks fails, they're read again one at a time, since the log may end before
// the bad one.
fn read_log(half: Span, layout: Layout) -> Half {
  require half.start <= half.end

  claim if succeeds {
    0 <= result.reader.position.blocks_used <= half.end - half.start
  }

  // It only stops at the end of the half, at a block that isn't part of the log, or at one that
  // can't be read by itself.
  claim if succeeds {
    if result.is_cut_short {
      read_blocks(half.start + result.reader.position.blocks_used, 1) failed _
    } else {
      result.reader.position.blocks_used == half.end - half.start or Reader.push returned false
    }
  }

  var reader = Reader.new(), failed_end = half.start
  while reader.position.blocks_used < half.count() {
    at = half.start + reader.position.blocks_used
    count = if at < failed_end { 1 } else { min(blocks_per_command, half.end - at) }
    blocks = read_blocks(at, count, layout.block_size) catch StartError(_) {
      if count == 1 { return Half { reader, is_cut_short: true } }
      failed_end = at + count
      continue
    }

    for i in 0..count {
      invariant reader.position.blocks_used == at - half.start + i

      if not reader.push(blocks.chunk(i, layout.block_size)) {
        return Half { reader, is_cut_short: false }
      }
    }
  }

  Half { reader, is_cut_short: false }
}
