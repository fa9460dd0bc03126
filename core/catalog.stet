// What a volume knows about its files: their lengths, where their blocks are on the device, and
// which of those have been written. Nothing here touches the device.

import ./records { ExtentRecord, Malformed, Record }
import ./runs { RunMap }
import ./space { Space }
import ./span { Span }

pub type FileId = u32

// The largest size that Stet has.
pub const max_length = 1 << 56

// So few changes are always worth keeping, however small a snapshot would be.
const few_changes = 256

// Why a call was turned down. A call that's refused changes nothing.
pub table Refusal | message: Str {
  no_such_file    | "there's no such file"
  file_exists     | "the file already exists"
  file_busy       | "the file has requests in progress"
  too_many_files  | "the volume already has the max_files that it was formatted with"
  no_space        | "the device hasn't enough free blocks"
  out_of_range    | "offsets and sizes can't be negative, and a file ends by 2^56 bytes"
}

Refusal is Shown {
  fn text(self) -> Text { @message }
}

// A block's number on the device is its number in the file plus `shift`. So two neighboring extents
// can be joined exactly if their placements are equal.
//
// Until a block is written, the device still holds its previous owner's bytes there.
pub data Placement { shift: Int, is_written: Bool }

pub type File { pub readonly length: Int, pub readonly extents: RunMap<Placement> }

pub type Catalog {
  pub readonly files: Map<FileId, File> = Map(),
  pub readonly space: Space,
  max_files: Int,
  extent_count: Int = 0,

  // The changes that the log hasn't been given. They're dropped once a snapshot would be shorter.
  changes: List<Record>? = none,

  // The device blocks of removed files. Until the removal is durable, a crash could bring a file
  // back, and it would then show the bytes of whichever file had been given its blocks. The oldest
  // come first.
  pub readonly retired: List<Span> = [],
}

pub fn Catalog.new(data_blocks: Span, max_files: Int) -> Catalog {
  Catalog { space: Space.new(data_blocks), max_files }
}

pub fn Catalog.file(self, id: FileId) -> read File fails Refusal {
  @files.get(id) else fail :no_such_file
}

// Returns a file that's known to exist, as one with a request in progress does.
pub fn Catalog.open_file(self, id: FileId) -> read File {
  @files.get(id) else panic("the file exists")
}

pub fn Catalog.create(edit self, id: FileId) fails Refusal {
  if @files.has(id) { fail :file_exists }
  if @files.size >= @max_files { fail :too_many_files }
  @files[id] = File { length: 0, extents: RunMap.new() }
  @note(:file(id, 0))
}

pub fn Catalog.remove(edit self, id: FileId) fails Refusal {
  claim identical(@space, old @space)

  file = @files.swap_remove(id) else fail :no_such_file
  for run in file.extents.list() { @retired.push(run.span.shifted(run.value.shift)) }
  @extent_count -= file.extents.run_count
  @note(:removal(id))
}

// Frees the first few retired spans, once their files' removal is durable.
pub fn Catalog.release(edit self, count: Int) {
  require 0 <= count <= @retired.size

  for i in 0..count { @space.release(@retired[i]) }
  @retired.remove_range(0, count)
}

// Gives each of these blocks that has no place on the device an unwritten one.
pub fn Catalog.reserve(edit self, id: FileId, blocks: Span) fails Refusal {
  if blocks.count() > @space.free_count and @file(id).hole_count(blocks) > @space.free_count {
    fail :no_space
  }

  var rest = blocks
  while not rest.is_empty() {
    file = @files.get(id) else fail :no_such_file
    part = file.extents.first_part(rest)
    if part.value is not none {
      rest = rest.after(part.span)
      continue
    }

    taken = file.place(part.span, edit @space)
    shift = taken.start - rest.start
    placed = taken.shifted(-shift)
    @set_extent(id, placed, Placement { shift, is_written: false })
    rest = rest.after(placed)
  }
}

// Records that the device has written these blocks in full. They all have this shift.
pub fn Catalog.mark_written(edit self, id: FileId, blocks: Span, shift: Int) {
  part = @open_file(id).extents.first_part(blocks)
  written = Placement { shift, is_written: true }
  if part.span != blocks or part.value != written { @set_extent(id, blocks, written) }
}

// Moves a file's length forward to `end`, unless it's already there.
pub fn Catalog.lengthen(edit self, id: FileId, end: Int) {
  edit file = @files.get(id) else panic("a file outlives its requests")
  if end <= file.length { return }
  file.length = end
  @note(:file(id, end))
}

// Returns the changes since the last call, or none if only a snapshot can describe them.
pub fn Catalog.take_changes(edit self) -> List<Record>? { replace(edit @changes, some([])) }

// Returns records that describe every file.
pub fn Catalog.snapshot(self) -> List<Record> {
  var all = List<Record>()
  for id, file in @files {
    all.push(:file(id, file.length))
    for run in file.extents.list() { all.push(extent_record(id, run.span, run.value)) }
  }

  all
}

// Applies a record from the log. It fails rather than give a block to two places.
pub fn Catalog.replay(edit self, record: Record) fails Malformed {
  match record {
    :file(id, length) => {
      if not @files.has(id) {
        @create(id) catch _ { fail Malformed {} }
      }

      @lengthen(id, length)
    }
    :extent(extent) => @replay_extent(extent)
    :removal(id) => {
      @remove(id) catch _ { fail Malformed {} }
      @release(@retired.size)
    }
  }
}

// Marks a file's blocks as unwritten from this one on. They stay reserved.
pub fn Catalog.unwrite_from(edit self, id: FileId, block: Int) {
  var from = block
  while @open_file(id).extents.at_or_after(from) is some(run) {
    blocks = Span { ..run.span, start: max(from, run.span.start) }
    @set_extent(id, blocks, Placement { ..run.value, is_written: false })
    from = blocks.end
  }
}

fn Catalog.replay_extent(edit self, extent: ExtentRecord) fails Malformed {
  file = @files.get(extent.file) else fail Malformed {}
  blocks = Span { start: extent.file_block, end: extent.file_block + extent.count }
  shift = extent.device_block - extent.file_block
  if blocks.is_empty() or blocks.end > max_length { fail Malformed {} }

  var rest = blocks
  while not rest.is_empty() {
    part = file.extents.first_part(rest)
    wanted = part.span.shifted(shift)
    is_ours = if part.value is some(placement) {
      placement.shift == shift
    } else {
      @space.take_from(wanted) == wanted
    }

    if not is_ours { fail Malformed {} }
    rest = rest.after(part.span)
  }

  @set_extent(extent.file, blocks, Placement { shift, is_written: extent.is_written })
}

fn Catalog.set_extent(edit self, id: FileId, blocks: Span, placement: Placement) {
  edit extents = (@files.get(id) else panic("the caller found the file")).extents
  @extent_count -= extents.run_count
  extents.set(blocks, placement)
  @extent_count += extents.run_count
  @note(extent_record(id, blocks, placement))
}

fn Catalog.note(edit self, change: Record) {
  edit changes = @changes else return
  changes.push(change)
  if changes.size > few_changes + @files.size + @extent_count { @changes = none }
}

fn extent_record(file: FileId, blocks: Span, placement: Placement) -> Record {
  :extent(ExtentRecord {
    file,
    file_block: blocks.start,
    device_block: blocks.start + placement.shift,
    count: blocks.count(),
    is_written: placement.is_written,
  })
}

pub fn File.placement(self, block: Int) -> Placement? {
  @extents.first_part(Span { start: block, end: block + 1 }).value
}

pub fn File.is_written(self, block: Int) -> Bool { @placement(block)?.is_written else false }

// Returns the longest first part of a span that's consecutive on the device, written or not, and
// its shift. If the span starts with a hole, it returns that, and no shift.
pub fn File.first_stretch(self, blocks: Span) -> (Span, Int?) {
  first = @extents.first_part(blocks)
  shift = first.value?.shift
  var stretch = first.span
  while stretch.end < blocks.end {
    next = @extents.first_part(blocks.after(stretch))
    if next.value?.shift != shift { break }
    stretch.end = next.span.end
  }

  (stretch, shift)
}

fn File.hole_count(self, blocks: Span) -> Int {
  var count = 0, rest = blocks
  while not rest.is_empty() {
    part = @extents.first_part(rest)
    if part.value is none { count += part.span.count() }
    rest = rest.after(part.span)
  }

  count
}

// Takes device blocks for a first part of a hole. It prefers those in line with a neighboring
// extent, however far off, so that the two join once the blocks between them are filled.
fn File.place(self, hole: Span, edit space: Space) -> Span {
  left = @extents.before(hole.start)
  for neighbor in [left, @extents.at_or_after(hole.end)] {
    shift = neighbor?.value.shift else continue
    if space.take_from(hole.shifted(shift)) is some(taken) { return taken }
  }

  space.take_anywhere(hole.count(), lead: hole.start - (left?.span.end else 0))
}
