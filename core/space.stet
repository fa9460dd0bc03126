// The device's free blocks, and where among them to put a new extent.

import sorted { SortedSet }
import ./runs { RunMap }
import ./span { Span }

pub type Space {
  pub readonly whole: Span,
  free: RunMap<()>,

  // Each free run's count and start is in one of these. A run is idle from when its first block is
  // released until any of it is taken. Otherwise it's room that an extent beside it may grow into.
  idle: SortedSet<(Int, Int)> = SortedSet.new(),
  rooms: SortedSet<(Int, Int)> = SortedSet.new(),

  pub readonly free_count: Int,
}
  claim every block: Int { @whole.has(block) or @free.get(block) is none }
  claim @free_count == count_in(@free, @whole.start, @whole.end)

pub spec fn Space.is_free(self, block: Int) -> Bool { @free.get(block) is not none }

// How many of the blocks from `start` up to `end` are in the map.
spec fn count_in(free: RunMap<()>, start: Int, end: Int) -> Int {
  decreases end - start

  if end <= start { return 0 }
  count_in(free, start, end - 1) + if free.get(end - 1) is none { 0 } else { 1 }
}

pub fn Space.new(whole: Span) -> Space {
  claim result.whole == whole
  claim every block: Int { result.is_free(block) == whole.has(block) }

  var space = Space { whole, free: RunMap.new(), free_count: 0 }
  if not whole.is_empty() { space.release(whole) }
  space
}

// These blocks were all free, and now they aren't. Nothing else has changed.
pub spec fn Space.has_given(self, was: Space, taken: Span) -> Bool {
  taken.start < taken.end
    and @whole == was.whole
    and @free_count == was.free_count - (taken.end - taken.start)
    and (every block in taken.start..taken.end { was.is_free(block) })
    and every block: Int {
      @is_free(block) == (was.is_free(block) and not taken.has(block))
    }
}

pub fn Space.is_all_free(self, span: Span) -> Bool {
  claim result == every block in span.start..span.end { @is_free(block) }

  part = @free.first_part(span)
  part.span == span and part.value is not none
}

// Takes as long a first part of a span as is free, or returns none if its first block isn't.
pub fn Space.take_from(edit self, wanted: Span) -> Span? {
  require not wanted.is_empty()

  claim (result is not none) == (old self).is_free(wanted.start)
  claim if result is some(taken) {
    @has_given(old self, taken)
      and taken.start == wanted.start
      and taken.end <= wanted.end
      and (taken.end == wanted.end or not @is_free(taken.end))
  } else {
    identical(self, old self)
  }

  run = (try @free.at_or_after(wanted.start)).span
  if run.start > wanted.start { return none }

  taken = Span { ..wanted, end: min(wanted.end, run.end) }
  @free.clear(taken)
  @free_count -= taken.count()
  prove @whole.has(taken.start) and @whole.has(taken.end - 1)
  proof span_counted(@free, old @free, taken, @whole, @whole.end)
  _ = @forget(run)
  @note(Span { ..run, end: taken.start }, is_idle: false)
  @note(run.after(taken), is_idle: false)
  taken
}

// Takes up to `count` blocks from the start of an idle run: the smallest that has `room` after
// them, or else the largest. It returns none if `take_anywhere` would give more room than that one.
// No run is split, so space that's used over and over isn't cut finer each time, and the runs that
// are passed over grow as their neighbors are released.
pub fn Space.take_idle(edit self, count: Int, room: Int) -> Span? {
  require count > 0, room >= 0, @free_count > 0

  claim if result is some(taken) {
    @has_given(old self, taken) and taken.end - taken.start <= count
  } else {
    identical(self, old self)
  }

  (largest, _) = @largest_run()
  spare = max(0, largest - count)

  // It doesn't settle for a tiny part of the room that there is, since a file may have only begun
  // to grow.
  wanted = count + room.clamp(spare / 16, spare)
  (size, start) = @idle.iter().at_least((wanted, @whole.start)).next() else try @idle.last()
  if size < min(wanted, largest - spare / 2) { return none }
  @take_from(Span { start, end: start + count }) else panic("the run is free")
}

// Takes up to `count` blocks from the largest free run. If it can, it leaves `lead` free blocks in
// front of them, for the part of the file that comes before. It also leaves up to `room` on the
// side that the file is growing toward, which later calls keep out of while there's a larger run.
pub fn Space.take_anywhere(
  edit self,
  count: Int,
  lead: Int,
  room: Int = Int.max_value(),
  is_backward: Bool = false,
) -> Span {
  require count > 0, lead >= 0, room >= 0, @free_count > 0

  claim @has_given(old self, result) and result.end - result.start <= count

  (size, start) = @largest_run()
  front = if lead <= size - count { lead } else { 0 }
  spare = max(0, size - count - front)

  // Whatever is at the run's other end may grow too, so it keeps at least half of the spare blocks.
  own = min(room, spare / 2)
  gap = if start == @whole.start { 0 } else if is_backward { own } else { spare - own }
  first = start + gap + front
  @take_from(Span { start: first, end: first + count }) else panic("the run is free")
}

pub fn Space.release(edit self, span: Span) {
  require not span.is_empty()
  proved require span.is_within(@whole)
  proved require every block in span.start..span.end { not @is_free(block) }

  claim @whole == old @whole
  claim every block: Int {
    @is_free(block) == ((old self).is_free(block) or span.has(block))
  }

  var joined = span, is_idle = true
  if @free.before(span.start) is some(left) and left.span.end == span.start {
    is_idle = @forget(left.span)
    joined.start = left.span.start
  }

  if @free.at_or_after(span.start) is some(right) and right.span.start <= span.end {
    if right.span.start < span.end { panic("a block was released twice") }
    _ = @forget(right.span)
    joined.end = right.span.end
  }

  @free.set(span, ())
  @free_count += span.count()
  proof span_counted(old @free, @free, span, @whole, @whole.end)
  @note(joined, is_idle)
}

// Makes each free run idle, apart from those that start at one of these blocks.
pub fn Space.set_rooms(edit self, starts: Set<Int>) {
  @idle.clear()
  @rooms.clear()
  for run in @free.list() { @note(run.span, is_idle: not starts.has(run.span.start)) }
}

// Returns its count and start.
fn Space.largest_run(self) -> (Int, Int) {
  room = @rooms.last() else return @idle.last() else panic("free blocks are in some run")
  max(room, @idle.last() else room)
}

fn Space.note(edit self, run: Span, is_idle: Bool) {
  if run.is_empty() { return }
  edit runs = if is_idle { @idle } else { @rooms }
  _ = runs.add((run.count(), run.start))
}

// Returns whether the run was idle.
fn Space.forget(edit self, run: Span) -> Bool {
  key = (run.count(), run.start)
  not @rooms.remove(key) and @idle.remove(key)
}

proof fn span_counted(fewer: RunMap<()>, more: RunMap<()>, span: Span, whole: Span, end: Int) {
  require span.start < span.end, span.is_within(whole), end <= whole.end
  require every block: Int {
    if span.has(block) {
      fewer.get(block) is none and more.get(block) is not none
    } else {
      fewer.get(block) == more.get(block)
    }
  }

  decreases end - whole.start

  claim count_in(more, whole.start, end)
    == count_in(fewer, whole.start, end) + max(0, min(end, span.end) - span.start)

  if end > whole.start { span_counted(fewer, more, span, whole, end - 1) }
}
