// Which free blocks a hole is given, so that files end up with few extents. In order of preference:
//
// 1. The blocks that are in line with one of the file's extents.
// 2. For an append, the start of an idle run. That's a run that was given back, and that no extent
//    is growing into.
// 3. A part of the largest free run, with room to grow.

import ./file { File, FileId }
import ./space { Space }
import ./span { Span }

// So few files can each be given half of the largest free run, without cutting the space up much.
const few_files = 4

// Among more files than that, a new extent gets room for its file to grow by this many times.
const growth = 8

// A recorder has stopped getting larger, so its new extent only needs room for one part in this
// many of what it keeps. That leaves the larger runs for the recorders that keep more.
const recorder_parts = 16

// Takes device blocks for a first part of a hole. It prefers those in line with a neighboring
// extent, however far off, so that the two join once the blocks between them are filled. Those have
// to be free too. If they weren't, two files would share a stretch of the device block by block.
pub fn place(file: File, hole: Span, edit space: Space, file_count: Int) -> Span {
  claim space.has_given(old space, result) and result.end - result.start <= hole.end - hole.start

  (left, right) = (file.extents.before(hole.start), file.extents.at_or_after(hole.end))
  for maybe in [left, right] {
    neighbor = maybe else continue
    shift = neighbor.value.shift

    // The hole's first block, and all that lie between it and the neighbor.
    bridge = Span {
      start: min(hole.start, neighbor.span.end),
      end: max(hole.start + 1, neighbor.span.start),
    }

    if space.is_all_free(bridge.shifted(shift)) {
      return space.take_from(hole.shifted(shift)) else panic("the bridge has its first block")
    }
  }

  room = if file_count <= few_files { Int.max_value() } else { growth * hole.start }
  if left?.span.end == hole.start and right is none {
    // This is an append. The file is taken for a recorder if it has dropped more than it keeps.
    dropped = (file.extents.at_or_after(0) else panic("there's one on the left")).span.start
    kept = hole.start - dropped
    needed = if dropped > kept { kept / recorder_parts } else { room }
    if take_idle(edit space, hole.count(), needed) is some(taken) { return taken }
  }

  take_anywhere(
    edit space,
    hole.count(),
    lead: hole.start - (left?.span.end else 0),
    room,
    is_backward: left is none and not file.extents.is_empty(),
  )
}

// Takes up to `count` blocks from the start of an idle run: the smallest that has `room` after
// them, or else the largest. It returns none if `take_anywhere` would give more room than that one.
// No run is split, so space that's used over and over isn't cut finer each time, and the runs that
// are passed over grow as their neighbors are released.
pub fn take_idle(edit space: Space, count: Int, room: Int) -> Span? {
  require count > 0, room >= 0, space.free_count > 0

  claim if result is some(taken) {
    space.has_given(old space, taken) and taken.end - taken.start <= count
  } else {
    identical(space, old space)
  }

  (largest, _) = space.largest_run()
  spare = max(0, largest - count)

  // It doesn't settle for a tiny part of the room that there is, since a file may have only begun
  // to grow.
  wanted = count + room.clamp(spare / 16, spare)
  (size, start) = space.smallest_idle_run(wanted) else try space.largest_idle_run()
  if size < min(wanted, largest - spare / 2) { return none }
  space.take_from(Span { start, end: start + count }) else panic("the run is free")
}

// Takes up to `count` blocks from the largest free run. If it can, it leaves `lead` free blocks in
// front of them, for the part of the file that comes before. It also leaves up to `room` on the
// side that the file is growing toward, which later calls keep out of while there's a larger run.
pub fn take_anywhere(
  edit space: Space,
  count: Int,
  lead: Int,
  room: Int = Int.max_value(),
  is_backward: Bool = false,
) -> Span {
  require count > 0, lead >= 0, room >= 0, space.free_count > 0

  claim space.has_given(old space, result) and result.end - result.start <= count

  (size, start) = space.largest_run()
  front = if lead <= size - count { lead } else { 0 }
  spare = max(0, size - count - front)

  // Whatever is at the run's other end may grow too, so it keeps at least half of the spare blocks.
  own = min(room, spare / 2)
  gap = if start == space.whole.start { 0 } else if is_backward { own } else { spare - own }
  first = start + gap + front
  space.take_from(Span { start: first, end: first + count }) else panic("the run is free")
}

// Returns the blocks at which a free run is room for a file to grow into, and so isn't idle.
// They're the ones that follow an extent which has a hole after it.
pub fn room_starts(files: Map<FileId, File>) -> Set<Int> {
  var starts = Set<Int>()
  for _, file in files {
    extents = file.extents.list()
    for i, run in extents {
      if extents.get(i + 1)?.span.start != run.span.end {
        starts.add(run.span.end + run.value.shift)
      }
    }
  }

  starts
}
