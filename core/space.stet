// The device's free blocks, in runs that can be found by place or by size. placement.stet chooses
// among them.

import sorted { SortedSet }
import ./runs { RunMap }
import ./span { Span }

pub type Space {
  pub readonly whole: Span,
  free: RunMap<()>,

  // Each free run's count and start is in one of these. A run is idle from when its first block is
  // released until any of it is taken. Otherwise it's room that an extent beside it may grow into.
  idle: SortedSet<(Int, Int)> = SortedSet.new(),
  rooms: SortedSet<(Int, Int)> = SortedSet.new(),

  pub readonly free_count: Int,
}
  claim every block: Int { @whole.has(block) or @free.get(block) is none }
  claim @free_count == count_in(@free, @whole.start, @whole.end)

pub spec fn Space.is_free(self, block: Int) -> Bool { @free.get(block) is not none }

// How many of the blocks from `start` up to `end` are in the map.
spec fn count_in(free: RunMap<()>, start: Int, end: Int) -> Int {
  decreases end - start

  if end <= start { return 0 }
  count_in(free, start, end - 1) + if free.get(end - 1) is none { 0 } else { 1 }
}

pub fn Space.new(whole: Span) -> Space {
  claim result.whole == whole
  claim every block: Int { result.is_free(block) == whole.has(block) }

  var space = Space { whole, free: RunMap.new(), free_count: 0 }
  if not whole.is_empty() { space.release(whole) }
  space
}

// These blocks were all free, and now they aren't. Nothing else has changed.
pub spec fn Space.has_given(self, was: Space, taken: Span) -> Bool {
  taken.start < taken.end
    and @whole == was.whole
    and @free_count == was.free_count - (taken.end - taken.start)
    and (every block in taken.start..taken.end { was.is_free(block) })
    and every block: Int {
      @is_free(block) == (was.is_free(block) and not taken.has(block))
    }
}

pub fn Space.is_all_free(self, span: Span) -> Bool {
  claim result == every block in span.start..span.end { @is_free(block) }

  part = @free.first_part(span)
  part.span == span and part.value is not none
}

// Takes as long a first part of a span as is free, or returns none if its first block isn't.
pub fn Space.take_from(edit self, wanted: Span) -> Span? {
  require not wanted.is_empty()

  claim (result is not none) == (old self).is_free(wanted.start)
  claim if result is some(taken) {
    @has_given(old self, taken)
      and taken.start == wanted.start
      and taken.end <= wanted.end
      and (taken.end == wanted.end or not @is_free(taken.end))
  } else {
    identical(self, old self)
  }

  run = (try @free.at_or_after(wanted.start)).span
  if run.start > wanted.start { return none }

  taken = Span { ..wanted, end: min(wanted.end, run.end) }
  @free.clear(taken)
  @free_count -= taken.count()
  prove @whole.has(taken.start) and @whole.has(taken.end - 1)
  proof span_counted(@free, old @free, taken, @whole, @whole.end)
  _ = @forget(run)
  @note(Span { ..run, end: taken.start }, is_idle: false)
  @note(run.after(taken), is_idle: false)
  taken
}

pub fn Space.release(edit self, span: Span) {
  require not span.is_empty()
  proved require span.is_within(@whole)
  proved require every block in span.start..span.end { not @is_free(block) }

  claim @whole == old @whole
  claim every block: Int {
    @is_free(block) == ((old self).is_free(block) or span.has(block))
  }

  var joined = span, is_idle = true
  if @free.before(span.start) is some(left) and left.span.end == span.start {
    is_idle = @forget(left.span)
    joined.start = left.span.start
  }

  if @free.at_or_after(span.start) is some(right) and right.span.start <= span.end {
    if right.span.start < span.end { panic("a block was released twice") }
    _ = @forget(right.span)
    joined.end = right.span.end
  }

  @free.set(span, ())
  @free_count += span.count()
  proof span_counted(old @free, @free, span, @whole, @whole.end)
  @note(joined, is_idle)
}

// Makes each free run idle, apart from those that start at one of these blocks.
pub fn Space.set_rooms(edit self, starts: Set<Int>) {
  @idle.clear()
  @rooms.clear()
  for run in @free.list() { @note(run.span, is_idle: not starts.has(run.span.start)) }
}

// This and the next two return a run's count and start.
pub fn Space.largest_run(self) -> (Int, Int) {
  room = @rooms.last() else return @idle.last() else panic("free blocks are in some run")
  max(room, @idle.last() else room)
}

pub fn Space.largest_idle_run(self) -> (Int, Int)? { @idle.last() }

pub fn Space.smallest_idle_run(self, least_count: Int) -> (Int, Int)? {
  @idle.iter().at_least((least_count, @whole.start)).next()
}

fn Space.note(edit self, run: Span, is_idle: Bool) {
  if run.is_empty() { return }
  edit runs = if is_idle { @idle } else { @rooms }
  _ = runs.add((run.count(), run.start))
}

// Returns whether the run was idle.
fn Space.forget(edit self, run: Span) -> Bool {
  key = (run.count(), run.start)
  not @rooms.remove(key) and @idle.remove(key)
}

proof fn span_counted(fewer: RunMap<()>, more: RunMap<()>, span: Span, whole: Span, end: Int) {
  require span.start < span.end, span.is_within(whole), end <= whole.end
  require every block: Int {
    if span.has(block) {
      fewer.get(block) is none and more.get(block) is not none
    } else {
      fewer.get(block) == more.get(block)
    }
  }

  decreases end - whole.start

  claim count_in(more, whole.start, end)
    == count_in(fewer, whole.start, end) + max(0, min(end, span.end) - span.start)

  if end > whole.start { span_counted(fewer, more, span, whole, end - 1) }
}
