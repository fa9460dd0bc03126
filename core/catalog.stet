// What a volume knows about its files: their lengths, where their blocks are on the device, and
// which of those have been written. Nothing here touches the device.

part proofs/catalog

import ./changes { Changes, extent_record, is_record_of }
import ./errors { Refusal }
import ./file { File, FileId, Placement }
import ./placement { place, room_starts }
import ./records { HoleRecord, Record }
import ./retired { GivenBack, Retired }
import ./runs { Run, RunMap, is_tidy }
import ./space { Space }
import ./span { Span, beyond }

type Files = Map<FileId, File>

pub type Catalog {
  pub readonly files: Map<FileId, File> = Map(),
  pub readonly space: Space,
  max_files: Int,
  changes: Changes = Changes.new(),
  pub readonly retired: Retired = Retired.new(),

  // The files whose last blocks may hold bytes from before the mount, beyond their lengths. Those
  // stay hidden because these files can't grow. The log isn't told of them.
  pub readonly damaged: Set<FileId> = Set(),
}
  claim is_unshared(@files, @space.whole)
  claim is_accounted(@files, @space, @retired)

// The files' blocks are all data blocks of the device, and no two are in the same place.
spec fn is_unshared(files: Files, whole: Span) -> Bool {
  opaque
  every id: FileId {
    every block: Int {
      if placed(files, id, block) is some(placement) {
        whole.has(block + placement.shift) and every other_id: FileId {
          every other: Int {
            if is_at(files, other_id, other, block + placement.shift) {
              other_id == id and other == block
            }
          }
        }
      }
    }
  }
}

// Each data block is just one of these: a file's, free or retired. So none is ever lost. A file has
// no other block where it may take one again.
spec fn is_accounted(files: Files, space: Space, retired: Retired) -> Bool {
  opaque
  (every block: Int {
    one_if(is_owned(files, block))
        + one_if(space.is_free(block))
        + one_if(retired.batch(block) is not none)
      == one_if(space.whole.has(block))
  })
    and every id: FileId {
      every block: Int {
        retired.given(id, block) is none or placed(files, id, block) is none
      }
    }
}

spec fn placed(files: Files, id: FileId, block: Int) -> Placement? {
  opaque
  (try files.get(id)).extents.get(block)
}

spec fn is_at(files: Files, id: FileId, block: Int, device_block: Int) -> Bool {
  placed(files, id, block) is some(placement) and block + placement.shift == device_block
}

spec fn is_owned(files: Files, device_block: Int) -> Bool {
  opaque
  any id: FileId {
    any block: Int { is_at(files, id, block, device_block) }
  }
}

spec fn one_if(is_so: Bool) -> Int {
  if is_so { 1 } else { 0 }
}

// Where a file's block is, or none if it's a hole or there's no such file.
pub spec fn Catalog.placement(self, id: FileId, block: Int) -> Placement? {
  placed(@files, id, block)
}

pub spec fn Catalog.is_written(self, id: FileId, block: Int) -> Bool {
  @placement(id, block) is some(placement) and placement.is_written
}

// These blocks are all on the device, with this shift.
pub spec fn Catalog.has_blocks(self, id: FileId, blocks: Span, shift: Int) -> Bool {
  every block in blocks.start..blocks.end { @placement(id, block)?.shift == shift }
}

pub spec fn Catalog.length(self, id: FileId) -> Int? { @files.get(id)?.length }

pub spec fn Catalog.has_same_blocks(self, was: Catalog) -> Bool {
  every id: FileId {
    every block: Int { @placement(id, block) == was.placement(id, block) }
  }
}

pub spec fn Catalog.has_same_lengths(self, was: Catalog) -> Bool {
  every id: FileId { @length(id) == was.length(id) }
}

pub spec fn Catalog.has_same_damage(self, was: Catalog) -> Bool {
  every id: FileId { @damaged.has(id) == was.damaged.has(id) }
}

// Every file is still there, and is at least as long.
pub spec fn Catalog.has_not_shrunk(self, was: Catalog) -> Bool {
  every id: FileId {
    was.length(id) is not some(length) or (@length(id) is some(now) and now >= length)
  }
}

pub spec fn Catalog.has_only_lengthened(self, was: Catalog) -> Bool {
  @has_same_blocks(was) and @has_not_shrunk(was)
}

// So a span that ends at the largest number has all of a file's later blocks.
pub proof fn last_block_is_a_hole(catalog: Catalog, id: FileId) {
  claim catalog.placement(id, Int.max_value()) is none
}

pub fn Catalog.new(data_blocks: Span, max_files: Int) -> Catalog {
  claim result.files.is_empty() and result.space.whole == data_blocks and result.retired.is_empty()

  space = Space.new(data_blocks)
  Catalog { space, max_files }
}

pub fn Catalog.file(self, id: FileId) -> read File fails Refusal {
  @files.get(id) else fail :no_such_file
}

// Returns a file that's known to exist, as one with a request in progress does.
pub fn Catalog.open_file(self, id: FileId) -> read File {
  @files.get(id) else panic("the file exists")
}

pub fn Catalog.create(edit self, id: FileId) fails Refusal {
  claim succeeds == (not (old @files).has(id) and old @files.size < @max_files)
  claim if fails { identical(self, old self) }
  claim @has_same_blocks(old self)
  claim every other: FileId {
    @length(other) == if succeeds and other == id { some(0) } else { (old self).length(other) }
  }

  if @files.has(id) { fail :file_exists }
  if @files.size >= @max_files { fail :too_many_files }
  @files[id] = File { length: 0, extents: RunMap.new() }
  proof nothing_moved(old @files, @files, @space, @retired)
  @changes.note(:file(id, 0), @files.size)
}

pub fn Catalog.remove(edit self, id: FileId) fails Refusal {
  claim identical(@space, old @space)
  claim succeeds == (old @files).has(id)
  claim every other: FileId {
    @damaged.has(other) == ((old @damaged).has(other) and (fails or other != id))
  }

  claim if fails { identical(self, old self) }
  claim every other: FileId {
    @length(other) == if other == id { none } else { (old self).length(other) }
  }

  claim every other: FileId {
    every block: Int {
      @placement(other, block)
        == if other == id { none } else { (old self).placement(other, block) }
    }
  }

  // A later file with this number has nothing to take again.
  claim if succeeds { @retired.has_forgotten(old @retired, id) }

  file = @files.swap_remove(id) else fail :no_such_file
  @retired.forget(id)
  extents = file.extents.list()
  prove every block: Int { placed(old @files, id, block) == file.extents.get(block) }
  for i, run in extents {
    invariant @retired.has_forgotten(old @retired, id)
    invariant has_retired_extents(old @retired, @retired, extents[..i])

    proof next_extent_is_held(old @files, @space, old @retired, @retired, id, extents, i)
    @retired.add(run.span.shifted(run.value.shift))
  }

  proof file_retired(old @files, @files, @space, old @retired, @retired, id, extents)
  @changes.extent_count -= file.extents.run_count
  @changes.note(:removal(id), @files.size)
  _ = @damaged.swap_remove(id)
}

pub fn Catalog.set_damaged(edit self, take damaged: Set<FileId>) { @damaged = damaged }

// Makes these blocks a hole, and retires the device blocks that they had.
pub fn Catalog.give_back(edit self, id: FileId, blocks: Span) {
  claim @has_given_back(old self, id, blocks.start, blocks.end) and @has_same_lengths(old self)

  // None is free yet, and the file may take each one again.
  claim identical(@space, old @space) and @has_retired(old self, id, blocks.start, blocks.end)

  var rest = blocks
  while not rest.is_empty() {
    invariant blocks.start <= rest.start and rest.end == blocks.end

    // The blocks before `rest` are done.
    invariant @has_given_back(old self, id, blocks.start, rest.start)
    invariant @has_retired(old self, id, blocks.start, rest.start)

    spec before = self
    part = @open_file(id).extents.first_part(rest)
    prove every block in part.span.start..part.span.end { placed(@files, id, block) == part.value }
    if part.value is some(placement) {
      clear_extent(edit @files, edit @changes, id, part.span)
      proof extent_is_held(before.files, @space, @retired, id, part.span, placement)
      @retired.give_back(id, part.span, placement.shift)
      proof extent_retired(
        before.files, @files, @space, before.retired, @retired, id, part.span, placement,
      )
    }

    rest = rest.after(part.span)
  }
}

// The file's blocks from `start` up to `end` are a hole, and every other block is as it was.
pub spec fn Catalog.has_given_back(self, was: Catalog, id: FileId, start: Int, end: Int) -> Bool {
  every other: FileId {
    every block: Int {
      @placement(other, block)
        == if other == id and start <= block < end { none } else { was.placement(other, block) }
    }
  }
}

// The file may now take again the blocks that it had from `start` up to `end`, until the open batch
// is freed. What any file may take again elsewhere is as it was.
pub spec fn Catalog.has_retired(self, was: Catalog, id: FileId, start: Int, end: Int) -> Bool {
  @retired.open_batch == was.retired.open_batch and every other: FileId {
    every block: Int {
      if other == id and start <= block < end and was.placement(id, block) is some(placement) {
        @retired.given(id, block)
          == GivenBack { shift: placement.shift, batch: @retired.open_batch }
      } else {
        @retired.given(other, block) == was.retired.given(other, block)
      }
    }
  }
}

// Returns a number for the blocks that have been retired so far. Later ones get a greater one.
pub fn Catalog.close_batch(edit self) -> Int {
  claim result == old @retired.open_batch and @retired.open_batch == result + 1

  @retired.close_batch()
}

// Frees the blocks that were retired up to this batch, once it's durable that their files no longer
// have them.
pub fn Catalog.release(edit self, last_batch: Int) {
  claim identical(@files, old @files) and @retired.has_released(old @retired, last_batch)

  @retired.release(last_batch, edit @space)
}

// Gives each of these blocks that has no place on the device an unwritten one. The blocks that the
// file gave back there come first, so that new ones can be placed in line with them.
pub fn Catalog.reserve(edit self, id: FileId, blocks: Span) fails Refusal {
  claim if @files.has(id) and blocks.end - blocks.start <= old @space.free_count { succeeds }
  claim succeeds or fails :no_such_file or fails :no_space
  claim if fails :no_space { (old self).lacks_space(id, blocks) }
  claim if fails { identical(self, old self) }
  claim if succeeds {
    every block in blocks.start..blocks.end { @placement(id, block) is not none }
  }

  claim @has_only_reserved(old self, id, blocks) and @has_same_lengths(old self)

  claim if succeeds {
    every block in blocks.start..blocks.end { @has_right_source(old self, id, block) }
  }

  // What any file may take again elsewhere is as it was.
  claim if succeeds { @retired.has_set_given(old @retired, id, blocks, none) }

  if blocks.count() > @space.free_count and @count_needed(id, blocks) > @space.free_count {
    fail :no_space
  }

  @take_again(id, blocks)
  spec retaken = self
  var rest = blocks
  while not rest.is_empty() {
    invariant blocks.start <= rest.start and rest.end == blocks.end
    invariant @files.has(id) or identical(self, old self)
    invariant @has_only_reserved(retaken, id, blocks) and identical(@retired, retaken.retired)

    // The blocks that it has taken since were free.
    invariant every block: Int { retaken.space.is_free(block) or not @space.is_free(block) }
    invariant every block: Int {
      if retaken.placement(id, block) is none and @placement(id, block) is some(placement) {
        retaken.space.is_free(block + placement.shift)
      }
    }

    spec before = self
    file = @files.get(id) else fail :no_such_file
    part = file.extents.first_part(rest)
    prove every block in part.span.start..part.span.end { placed(@files, id, block) == part.value }
    if part.value is not none {
      rest = rest.after(part.span)
      continue
    }

    taken = place(file, part.span, edit @space, @files.size)
    placement = Placement { shift: taken.start - rest.start, is_written: false }
    filled = taken.shifted(-placement.shift)
    set_extent(edit @files, edit @changes, id, filled, placement)
    proof hole_filled(
      before.files, @files, before.space, @space, @retired, id, filled, taken, placement,
    )
    rest = rest.after(filled)
  }
}

// A place that was a hole has the block that the file gave back there, if that was still retired.
// Otherwise it has one that was free. So it never has one that another file or place gave back.
pub spec fn Catalog.has_right_source(self, was: Catalog, id: FileId, block: Int) -> Bool {
  was.placement(id, block) is not none
    or (@placement(id, block) is some(placement)
      and if was.retired.given(id, block) is some(given) {
        placement.shift == given.shift
      } else {
        was.space.is_free(block + placement.shift)
      })
}

fn Catalog.take_again(edit self, id: FileId, blocks: Span) {
  claim @has_taken_again(old self, id, blocks.start, blocks.end) and @has_same_lengths(old self)
  claim identical(@space, old @space) and (@files.has(id) or identical(self, old self))

  var rest = blocks
  while not rest.is_empty() {
    invariant blocks.start <= rest.start and rest.end == blocks.end

    // The blocks before `rest` are done.
    invariant @has_taken_again(old self, id, blocks.start, rest.start)

    spec before = self
    part = @retired.given_back.first_part(id, rest)
    if part.value is some(given) {
      @retired.take_again(id, part.span, given.shift)
      placement = Placement { shift: given.shift, is_written: false }
      set_extent(edit @files, edit @changes, id, part.span, placement)
      proof extent_taken_again(
        before.files, @files, @space, before.retired, @retired, id, part.span, placement,
      )
    }

    rest = rest.after(part.span)
  }
}

// What the file had given back from `start` up to `end` is its own again, and unwritten. Every
// other place is as it was.
spec fn Catalog.has_taken_again(self, was: Catalog, id: FileId, start: Int, end: Int) -> Bool {
  every other: FileId {
    every block: Int {
      if other == id and start <= block < end and was.retired.given(id, block) is some(given) {
        @placement(id, block) == Placement { shift: given.shift, is_written: false }
          and @retired.given(id, block) is none
      } else {
        @placement(other, block) == was.placement(other, block)
          and @retired.given(other, block) == was.retired.given(other, block)
      }
    }
  }
}

// More of these blocks need a free one than there are.
pub spec fn Catalog.lacks_space(self, id: FileId, blocks: Span) -> Bool {
  @files.has(id) and @needed_in(id, blocks.start, blocks.end) > @space.free_count
}

// How many of these blocks are holes where the file has nothing to take again.
pub spec fn Catalog.needed_in(self, id: FileId, start: Int, end: Int) -> Int {
  decreases end - start

  if end <= start { return 0 }
  @needed_in(id, start, end - 1)
    + one_if(@placement(id, end - 1) is none and @retired.given(id, end - 1) is none)
}

fn Catalog.count_needed(self, id: FileId, blocks: Span) -> Int fails Refusal {
  claim if @files.has(id) {
    succeeds and result == @needed_in(id, blocks.start, blocks.end)
  } else {
    fails :no_such_file
  }

  file = @file(id)
  var count = 0, rest = blocks
  while not rest.is_empty() {
    invariant blocks.start <= rest.start <= max(blocks.start, blocks.end) and rest.end == blocks.end

    // The blocks before `rest` have been counted.
    invariant count == @needed_in(id, blocks.start, rest.start)

    given = @retired.given_back.first_part(id, rest)
    part = file.extents.first_part(given.span)
    if given.value is none and part.value is none { count += part.span.count() }
    rest = rest.after(part.span)
  }

  count
}

// No block has changed, apart from holes among these that have become unwritten blocks.
pub spec fn Catalog.has_only_reserved(self, was: Catalog, id: FileId, blocks: Span) -> Bool {
  every other: FileId {
    every block: Int {
      @placement(other, block) == was.placement(other, block)
        or (other == id
          and blocks.has(block)
          and was.placement(id, block) is none
          and not @is_written(id, block))
    }
  }
}

// Records that the device has written these blocks in full.
pub fn Catalog.mark_written(edit self, id: FileId, blocks: Span, shift: Int) {
  proved require @has_blocks(id, blocks, shift)

  claim is_set(old @files, @files, id, blocks, Placement { shift, is_written: true })
  claim @has_same_lengths(old self)

  part = @open_file(id).extents.first_part(blocks)
  written = Placement { shift, is_written: true }
  if part.span != blocks or part.value != written {
    set_extent(edit @files, edit @changes, id, blocks, written)
    proof nothing_moved(old @files, @files, @space, @retired)
  }
}

// These blocks now have this placement, or none, and every other block is as it was.
pub spec fn is_set(
  was: Files,
  now: Files,
  id: FileId,
  blocks: Span,
  placement: Placement?,
) -> Bool {
  every other: FileId {
    every block: Int {
      placed(now, other, block)
        == if other == id and blocks.has(block) { placement } else { placed(was, other, block) }
    }
  }
}

// Moves a file's length forward to `end`, unless it's already there.
pub fn Catalog.lengthen(edit self, id: FileId, end: Int) {
  claim (old self).length(id) is some(length) and @length(id) == max(length, end)
  claim every other: FileId { other == id or @length(other) == (old self).length(other) }
  claim @has_same_blocks(old self)

  if end > @open_file(id).length { @set_length(id, end) }
}

// Ends a truncate, once the rest of the block that it cuts is known to read as zeros.
pub fn Catalog.truncate(edit self, id: FileId, length: Int, block_size: Int) {
  claim @has_truncated(old self, id, length, block_size) and identical(@space, old @space)

  proof last_block_is_a_hole(self, id)
  @give_back(id, beyond(length, block_size))
  @set_length(id, length)
  _ = @damaged.swap_remove(id)
}

// The file has this length, no damage and no block that's wholly beyond it. Nothing else has
// changed.
pub spec fn Catalog.has_truncated(
  self,
  was: Catalog,
  id: FileId,
  length: Int,
  block_size: Int,
) -> Bool {
  every other: FileId {
    @length(other) == (if other == id { some(length) } else { was.length(other) })
      and @damaged.has(other) == (other != id and was.damaged.has(other))
      and every block: Int {
        @placement(other, block)
          == if other == id and length <= block * block_size {
            none
          } else {
            was.placement(other, block)
          }
      }
  }
}

pub fn Catalog.set_length(edit self, id: FileId, length: Int) {
  claim @length(id) == length
  claim every other: FileId { other == id or @length(other) == (old self).length(other) }
  claim @has_same_blocks(old self)

  edit file = @files.get(id) else panic("a file outlives its requests")
  if length == file.length { return }
  file.length = length
  proof nothing_moved(old @files, @files, @space, @retired)
  @changes.note(:file(id, length), @files.size)
}

pub fn Catalog.take_changes(edit self) -> List<Record>? { @changes.take_records() }

// Puts a file's blocks where an earlier mount had them. It gives up partway, and returns false,
// rather than move a block or give one to two places.
pub fn Catalog.restore(edit self, id: FileId, blocks: Span, placement: Placement) -> Bool {
  proved require @retired.is_empty()

  claim if result { is_set(old @files, @files, id, blocks, placement) }
  claim @has_same_lengths(old self)

  var rest = blocks
  while not rest.is_empty() {
    invariant blocks.start <= rest.start <= max(blocks.start, blocks.end) and rest.end == blocks.end

    // The blocks before `rest` are done.
    invariant is_set(old @files, @files, id, Span { ..blocks, end: rest.start }, placement)
    invariant every block: Int { @retired.given(id, block) is none }

    spec before = self
    part = @open_file(id).extents.first_part(rest)
    prove every block in part.span.start..part.span.end { placed(@files, id, block) == part.value }
    if part.value is some(known) {
      if known.shift != placement.shift { return false }
      set_extent(edit @files, edit @changes, id, part.span, placement)
      proof nothing_moved(before.files, @files, @space, @retired)
      rest = rest.after(part.span)
    } else {
      taken = @space.take_from(part.span.shifted(placement.shift)) else return false
      filled = taken.shifted(-placement.shift)
      set_extent(edit @files, edit @changes, id, filled, placement)
      proof hole_filled(
        before.files, @files, before.space, @space, @retired, id, filled, taken, placement,
      )
      rest = rest.after(filled)
    }
  }

  true
}

// Works out which free runs are idle, since the log doesn't say.
pub fn Catalog.find_rooms(edit self) {
  claim identical(@files, old @files) and @space.whole == old @space.whole

  @space.set_rooms(room_starts(@files))
}

// Marks any of these blocks that are written as unwritten. They stay reserved.
pub fn Catalog.unwrite(edit self, id: FileId, blocks: Span) {
  claim @has_unwritten(old self, id, blocks.start, blocks.end) and @has_same_lengths(old self)

  var rest = blocks
  while not rest.is_empty() {
    invariant blocks.start <= rest.start and rest.end == blocks.end

    // The blocks before `rest` are done.
    invariant @has_unwritten(old self, id, blocks.start, rest.start)

    spec before = @files
    part = @open_file(id).extents.first_part(rest)
    prove every block in part.span.start..part.span.end { placed(@files, id, block) == part.value }
    if part.value is some(placement) and placement.is_written {
      set_extent(edit @files, edit @changes, id, part.span, Placement {
        ..placement,
        is_written: false,
      })

      proof nothing_moved(before, @files, @space, @retired)
    }

    rest = rest.after(part.span)
  }
}

// The file's blocks from `start` up to `end` have become unwritten, and nothing else has changed.
pub spec fn Catalog.has_unwritten(self, was: Catalog, id: FileId, start: Int, end: Int) -> Bool {
  every other: FileId {
    every block: Int {
      if other == id and start <= block < end {
        @placement(id, block)?.shift == was.placement(id, block)?.shift
          and not @is_written(id, block)
      } else {
        @placement(other, block) == was.placement(other, block)
      }
    }
  }
}

fn set_extent(
  edit files: Files,
  edit changes: Changes,
  id: FileId,
  blocks: Span,
  placement: Placement,
) {
  claim is_set(old files, files, id, blocks, placement)
  claim every other: FileId { files.get(other)?.length == (old files).get(other)?.length }

  // The log is told just what was done.
  claim Changes.note called
  claim before Changes.note(_, record, _) { is_record_of(record, id, blocks, placement) }

  edit extents = (files.get(id) else panic("the caller found the file")).extents
  changes.extent_count -= extents.run_count
  extents.set(blocks, placement)
  changes.extent_count += extents.run_count
  changes.note(extent_record(id, blocks, placement), files.size)
}

fn clear_extent(edit files: Files, edit changes: Changes, id: FileId, blocks: Span) {
  claim is_set(old files, files, id, blocks, none)
  claim every other: FileId { files.get(other)?.length == (old files).get(other)?.length }

  // The log is told just what was done.
  claim Changes.note called
  claim before Changes.note(_, record, _) {
    record is :hole(hole)
      and hole.file == id
      and hole.file_block == blocks.start
      and hole.count == blocks.end - blocks.start
  }

  edit extents = (files.get(id) else panic("the caller found the file")).extents
  changes.extent_count -= extents.run_count
  extents.clear(blocks)
  changes.extent_count += extents.run_count
  hole = HoleRecord { file: id, file_block: blocks.start, count: blocks.count() }
  changes.note(:hole(hole), files.size)
}
