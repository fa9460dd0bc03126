// A map from block numbers to values, which stores each run of equal values as one entry.

import ./span { Span }

// A leaf is split once it has more runs than this, which keeps an insertion's copying short.
const leaf_limit = 96

pub data Run<V> { span: Span, value: V }

// Blocks that all have this value, or that all have none.
pub data Part<V> { span: Span, value: V? }

// The runs are in order, and two that touch never have the same value. A change is one search and
// one splice, where a general sorted map would search again for each run that's split or joined.
pub type RunMap<V: Plain + Equal> {
  leaves: List<List<Run<V>>>,  // There's always one, and only an empty map has an empty one.
  ends: List<Int>,             // Where each leaf's last run ends, apart from the last leaf's.
  pub readonly run_count: Int,
}

pub fn RunMap.new() -> RunMap<V> { RunMap { leaves: [[]], ends: [], run_count: 0 } }

pub fn RunMap.list(self) -> List<Run<V>> { @leaves.flatten() }

// Returns the run that holds a block, or else the first one after it.
pub fn RunMap.at_or_after(self, block: Int) -> Run<V>? {
  (leaf, at) = @locate(block)
  try @leaves[leaf].get(at)
}

// Returns the last run that lies wholly before a block.
pub fn RunMap.before(self, block: Int) -> Run<V>? {
  (leaf, at) = @locate(block)
  if at > 0 { @leaves[leaf][at - 1] } else { try (try @leaves.get(leaf - 1)).last() }
}

// Returns the longest first part of a span in which all the blocks are alike.
pub fn RunMap.first_part(self, span: Span) -> Part<V> {
  require not span.is_empty()

  next = @at_or_after(span.start) else return Part { span, value: none }
  if next.span.start > span.start {
    Part { span: Span { ..span, end: min(span.end, next.span.start) }, value: none }
  } else {
    Part { span: Span { ..span, end: min(span.end, next.span.end) }, value: next.value }
  }
}

// Gives a span's blocks a value. It splits the runs that cross the span's edges, and joins those
// that then touch it and have the same value.
pub fn RunMap.set(edit self, span: Span, value: V) { @assign(span, value) }

pub fn RunMap.clear(edit self, span: Span) { @assign(span, none) }

// Finds the leaf and the position of the first run that ends after a block.
fn RunMap.locate(self, block: Int) -> (Int, Int) {
  leaf = @ends.partition_point(end => end <= block)
  (leaf, @leaves[leaf].partition_point(run => run.span.end <= block))
}

fn RunMap.assign(edit self, span: Span, value: V?) {
  require not span.is_empty()

  // All the runs that overlap or touch the span are first gathered into one leaf.
  (leaf, first) = @locate(span.start - 1)
  var last_leaf = leaf
  while last_leaf < @ends.size
      and @ends[last_leaf] <= span.end
      and @leaves[last_leaf + 1][0].span.start <= span.end {
    last_leaf += 1
    more = @leaves[last_leaf].take()
    @leaves[leaf].append(more)
  }

  if last_leaf > leaf {
    @leaves.remove_range(leaf + 1, last_leaf + 1)
    @ends.remove_range(leaf, last_leaf)
  }

  @run_count -= @leaves[leaf].size
  splice(edit @leaves[leaf], first, span, value)
  @run_count += @leaves[leaf].size
  @rebalance(leaf)
}

// Replaces the runs that overlap or touch a span, which start at `first`, with up to three.
fn splice<V: Plain + Equal>(edit runs: List<Run<V>>, first: Int, span: Span, value: V?) {
  var end = first
  while end < runs.size and runs[end].span.start <= span.end { end += 1 }

  var joined = span, left: Run<V>? = none, right: Run<V>? = none
  if end > first {
    (head, tail) = (runs[first], runs[end - 1])
    if head.span.start < span.start {
      if value == head.value {
        joined.start = head.span.start
      } else {
        left = Run { ..head, span: Span { ..head.span, end: span.start } }
      }
    }

    if tail.span.end > span.end {
      if value == tail.value {
        joined.end = tail.span.end
      } else {
        right = Run { ..tail, span: tail.span.after(span) }
      }
    }
  }

  var at = first
  for maybe in [left, value.map(each => Run { span: joined, value: each }), right] {
    run = maybe else continue
    if at < end { runs[at] = run } else { runs.insert(at, run) }
    at += 1
  }

  if at < end { runs.remove_range(at, end) }
}

// Drops a leaf that has become empty, or splits one that's too long, and brings `ends` up to date.
fn RunMap.rebalance(edit self, leaf: Int) {
  size = @leaves[leaf].size
  if size == 0 {
    if @ends.is_empty() { return }
    @leaves.remove(leaf)
    @ends.remove(min(leaf, @ends.size - 1))
    return
  }

  if leaf < @ends.size { @ends[leaf] = @leaves[leaf][size - 1].span.end }
  if size > leaf_limit {
    upper = @leaves[leaf].split_off(size / 2)
    @leaves.insert(leaf + 1, upper)
    @ends.insert(leaf, @leaves[leaf][size / 2 - 1].span.end)
  }
}
