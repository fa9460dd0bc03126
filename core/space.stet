// The device's free blocks, and where among them to put a new extent.

import sorted { SortedSet }
import ./runs { RunMap }
import ./span { Span }

pub type Space {
  whole: Span,
  free: RunMap<()>,
  by_size: SortedSet<(Int, Int)>,  // Each free run's count and start.
  pub readonly free_count: Int,
}

pub fn Space.new(whole: Span) -> Space {
  var space = Space { whole, free: RunMap.new(), by_size: SortedSet.new(), free_count: 0 }
  if not whole.is_empty() { space.release(whole) }
  space
}

// Takes as long a first part of a span as is free, or returns none if its first block isn't.
pub fn Space.take_from(edit self, wanted: Span) -> Span? {
  require not wanted.is_empty()

  run = (try @free.at_or_after(wanted.start)).span
  if run.start > wanted.start { return none }

  taken = Span { ..wanted, end: min(wanted.end, run.end) }
  @free.clear(taken)
  @free_count -= taken.count()
  @forget_size(run)
  @note_size(Span { ..run, end: taken.start })
  @note_size(run.after(taken))
  taken
}

// Takes up to `count` blocks from the largest free run. If it can, it leaves `lead` free blocks in
// front of them, for the part of the file that comes before.
pub fn Space.take_anywhere(edit self, count: Int, lead: Int) -> Span {
  require count > 0, lead >= 0, @free_count > 0

  (size, start) = @by_size.last() else panic("free blocks are in some run")
  front = if lead <= size - count { lead } else { 0 }
  spare = max(0, size - count - front)

  // Whatever ends where this run starts may grow too, so it gets half of the spare blocks.
  first = start + front + (if start == @whole.start { 0 } else { spare / 2 })
  @take_from(Span { start: first, end: first + count }) else panic("the run is free")
}

pub fn Space.release(edit self, span: Span) {
  require not span.is_empty()

  var joined = span
  if @free.before(span.start) is some(left) and left.span.end == span.start {
    @forget_size(left.span)
    joined.start = left.span.start
  }

  if @free.at_or_after(span.start) is some(right) and right.span.start <= span.end {
    if right.span.start < span.end { panic("a block was released twice") }
    @forget_size(right.span)
    joined.end = right.span.end
  }

  @free.set(span, ())
  @free_count += span.count()
  @note_size(joined)
}

fn Space.note_size(edit self, run: Span) {
  if not run.is_empty() { _ = @by_size.add((run.count(), run.start)) }
}

fn Space.forget_size(edit self, run: Span) { _ = @by_size.remove((run.count(), run.start)) }
