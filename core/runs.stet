// A map from block numbers to values, which stores each run of equal values as one entry.

import sorted { SortedMap }
import ./span { Span }

pub data Run<V> { span: Span, value: V }

// Blocks that all have this value, or that all have none.
pub data Part<V> { span: Span, value: V? }

type Rest<V> { start: Int, value: V }

// Runs are keyed by their ends, so that one forward search finds the run that holds a block or
// else the next one. Two runs that touch never have the same value.
pub type RunMap<V: Plain + Equal> { by_end: SortedMap<Int, Rest<V>> }

pub fn RunMap.new() -> RunMap<V> { RunMap { by_end: SortedMap.new() } }

pub fn RunMap.run_count(self) -> Size { @by_end.size }

pub fn RunMap.list(self) -> List<Run<V>> { @by_end.iter().map((end, rest) => run(end, rest)) }

// Returns the run that holds a block, or else the first one after it.
pub fn RunMap.at_or_after(self, block: Int) -> Run<V>? {
  var later = @by_end.iter().greater_than(block)
  entry = try later.next()
  run(entry.key, entry.value)
}

// Returns the last run that lies wholly before a block.
pub fn RunMap.before(self, block: Int) -> Run<V>? {
  var earlier = @by_end.iter().at_most(block).descending()
  entry = try earlier.next()
  run(entry.key, entry.value)
}

// Returns the longest first part of a span in which all the blocks are alike.
pub fn RunMap.first_part(self, span: Span) -> Part<V> {
  require not span.is_empty()

  next = @at_or_after(span.start) else return Part { span, value: none }
  if next.span.start > span.start {
    Part { span: Span { ..span, end: min(span.end, next.span.start) }, value: none }
  } else {
    Part { span: Span { ..span, end: min(span.end, next.span.end) }, value: next.value }
  }
}

// Gives a span's blocks a value. It splits the runs that cross the span's edges, and joins those
// that then touch it and have the same value.
pub fn RunMap.set(edit self, span: Span, value: V) {
  require not span.is_empty()

  following = @clear(span)
  var start = span.start
  if @by_end.get(start) is some(preceding) and preceding.value == value {
    start = preceding.start
    _ = @by_end.remove(span.start)
  }

  var end = span.end
  if following is some(next) and next.span.start == end and next.value == value {
    end = next.span.end
  }

  _ = @by_end.put(end, Rest { start, value })
}

// Removes the values of a span's blocks, and returns the first run that's left after the span.
pub fn RunMap.clear(edit self, span: Span) -> ignorable Run<V>? {
  require not span.is_empty()

  loop {
    next = try @at_or_after(span.start)
    if next.span.start >= span.end { return next }
    if next.span.start < span.start {
      _ = @by_end.put(span.start, Rest { start: next.span.start, value: next.value })
    }

    if next.span.end > span.end {
      _ = @by_end.put(next.span.end, Rest { start: span.end, value: next.value })
      return Run { ..next, span: next.span.after(span) }
    }

    _ = @by_end.remove(next.span.end)
  }
}

fn run<V: Plain>(end: Int, rest: Rest<V>) -> Run<V> {
  Run { span: Span { start: rest.start, end }, value: rest.value }
}
