// A map from block numbers to values, which stores each run of equal values as one entry.
//
// The claims describe it by `get`, as if it kept a value for each block.

part proofs/runs

import ./span { Span }

// A leaf is split once it has more runs than this, which keeps an insertion's copying short.
const leaf_limit = 96

pub data Run<V> { span: Span, value: V }

// Blocks that all have this value, or that all have none.
pub data Part<V> { span: Span, value: V? }

// A change is one search and one splice, where a general sorted map would search again for each run
// that's split or joined.
pub type RunMap<V: Plain + Equal> {
  leaves: List<List<Run<V>>>,  // There's always one, and only an empty map has an empty one.
  ends: List<Int>,             // Where each leaf's last run ends, apart from the last leaf's.
  pub readonly run_count: Int,
}
  claim is_tidy(flat(@leaves))
  claim is_indexed(@leaves, @ends)
  claim @run_count == flat(@leaves).size

pub spec fn RunMap.get(self, block: Int) -> V? {
  opaque
  value_in(flat(@leaves), block)
}

// These blocks all have this value, and the block on each side of them doesn't.
pub spec fn RunMap.has_run(self, run: Run<V>) -> Bool {
  run.span.start < run.span.end
    and (every block in run.span.start..run.span.end { @get(block) == run.value })
    and @get(run.span.start - 1) != run.value
    and @get(run.span.end) != run.value
}

// The runs are in order, none is empty, and two that touch never have the same value.
pub spec fn is_tidy<V: Plain + Equal>(runs: [Run<V>]) -> Bool {
  opaque
  (every run in runs { run.span.start < run.span.end }) and every j in 0..runs.size {
    every i in 0..j { precedes(runs[i], runs[j]) }
  }
}

spec fn precedes<V: Plain + Equal>(a: Run<V>, b: Run<V>) -> Bool {
  a.span.end < b.span.start or (a.span.end == b.span.start and a.value != b.value)
}

spec fn value_in<V: Plain + Equal>(runs: [Run<V>], block: Int) -> V? {
  opaque
  runs.first_where(run => run.span.has(block))?.value
}

spec fn flat<V: Plain + Equal>(leaves: [List<Run<V>>]) -> [Run<V>] {
  opaque
  leaves.flat_map(leaf => leaf)
}

spec fn is_indexed<V: Plain + Equal>(leaves: [List<Run<V>>], ends: [Int]) -> Bool {
  opaque
  leaves.size == ends.size + 1 and every i in 0..leaves.size { is_leaf_indexed(leaves, ends, i) }
}

spec fn is_leaf_indexed<V: Plain + Equal>(leaves: [List<Run<V>>], ends: [Int], i: Int) -> Bool {
  require 0 <= i < leaves.size

  ends.size == 0
    or (leaves[i].size > 0
      and (i >= ends.size or ends[i] == leaves[i][leaves[i].size - 1].span.end))
}

pub fn RunMap.new() -> RunMap<V> {
  claim every block: Int { result.get(block) is none }

  RunMap { leaves: [[]], ends: [], run_count: 0 }
}

pub fn RunMap.is_empty(self) -> Bool {
  claim result == every block: Int { @get(block) is none }

  proof if @run_count > 0 { run_is_whole(flat(@leaves), 0) }

  @run_count == 0
}

pub fn RunMap.list(self) -> List<Run<V>> {
  claim is_tidy(result) and result.size == @run_count
  claim every run in result { @has_run(run) }
  claim every block: Int {
    @get(block) is none or result.any(run => run.span.has(block))
  }

  prove every i in 0..flat(@leaves).size { @has_run(flat(@leaves)[i]) } by {
    run_is_whole(flat(@leaves), i)
  }

  @leaves.flatten()
}

// Returns the run that holds a block, or else the first one after it.
pub fn RunMap.at_or_after(self, block: Int) -> Run<V>? {
  claim if result is some(run) { @has_run(run) and block < run.span.end }
  claim every other: Int {
    if block <= other and (result is not some(run) or other < run.span.start) {
      @get(other) is none
    }
  }

  (leaf, at) = @locate(block)
  spec runs = flat(@leaves)
  spec position = flat(@leaves[..leaf]).size + at
  proof flat_around(@leaves, leaf)
  proof gap_is_empty(runs, position)
  proof if position < runs.size {
    prove runs[position] == @leaves[leaf][at]
    run_is_whole(runs, position)
  }

  try @leaves[leaf].get(at)
}

// Returns the last run that lies wholly before a block.
pub fn RunMap.before(self, block: Int) -> Run<V>? {
  claim if result is some(run) { @has_run(run) and run.span.end <= block }
  claim if @get(block - 1) is not none and @get(block) is none { result?.span.end == block }

  (leaf, at) = @locate(block)
  spec runs = flat(@leaves)
  spec position = flat(@leaves[..leaf]).size + at
  proof {
    flat_around(@leaves, leaf)
    gap_is_empty(runs, position)
    if leaf > 0 { flat_around(@leaves[..leaf], leaf - 1) }

    if position > 0 { run_is_whole(runs, position - 1) }
    if position < runs.size { run_is_whole(runs, position) }
  }

  if at > 0 { @leaves[leaf][at - 1] } else { try (try @leaves.get(leaf - 1)).last() }
}

// Returns the longest first part of a span in which all the blocks are alike.
pub fn RunMap.first_part(self, span: Span) -> Part<V> {
  require not span.is_empty()

  claim result.span.start == span.start < result.span.end <= span.end
  claim every block in span.start..result.span.end { @get(block) == result.value }
  claim result.span.end == span.end or @get(result.span.end) != result.value

  next = @at_or_after(span.start) else return Part { span, value: none }
  if next.span.start > span.start {
    Part { span: Span { ..span, end: min(span.end, next.span.start) }, value: none }
  } else {
    Part { span: Span { ..span, end: min(span.end, next.span.end) }, value: next.value }
  }
}

// Gives a span's blocks a value. It splits the runs that cross the span's edges, and joins those
// that then touch it and have the same value.
pub fn RunMap.set(edit self, span: Span, value: V) {
  claim every block: Int {
    @get(block) == if span.has(block) { some(value) } else { (old self).get(block) }
  }

  @assign(span, value)
}

pub fn RunMap.clear(edit self, span: Span) {
  claim every block: Int {
    @get(block) == if span.has(block) { none } else { (old self).get(block) }
  }

  @assign(span, none)
}

// Returns the runs whose values pass a test.
pub fn RunMap.filter(self, is_kept: pure fn(V) -> Bool) -> RunMap<V> {
  claim every block: Int {
    result.get(block)
      == if @get(block) is some(value) and is_kept(value) { some(value) } else { none }
  }

  var kept = RunMap<V>.new()
  for run in @list() {
    if is_kept(run.value) { kept.set(run.span, run.value) }
  }

  kept
}

// Finds the leaf and the position of the first run that ends after a block.
fn RunMap.locate(self, block: Int) -> (Int, Int) {
  claim 0 <= result.0 < @leaves.size and 0 <= result.1 <= @leaves[result.0].size
  claim result.1 < @leaves[result.0].size or flat(@leaves[result.0 + 1..]).size == 0
  claim is_cut(flat(@leaves), flat(@leaves[..result.0]).size + result.1, block)

  leaf = @ends.partition_point(end => end <= block)
  (leaf, @leaves[leaf].partition_point(run => run.span.end <= block))
}

fn RunMap.assign(edit self, span: Span, value: V?) {
  require not span.is_empty()

  claim every block: Int {
    @get(block) == if span.has(block) { value } else { (old self).get(block) }
  }

  (leaf, first) = @locate(span.start - 1)
  gather(edit @leaves, edit @ends, leaf, span.end)

  spec earlier = flat(@leaves[..leaf])
  spec later = flat(@leaves[leaf + 1..])
  proof flat_around(@leaves, leaf)
  @run_count -= @leaves[leaf].size
  splice(edit @leaves[leaf], first, span, value, proof_only(earlier), proof_only(later))
  @run_count += @leaves[leaf].size
  proof flat_around(@leaves, leaf)

  rebalance(edit @leaves, edit @ends, leaf)
}

// Moves into a leaf all the later leaves that start by the block `reach`.
fn gather<V: Plain + Equal>(
  edit leaves: List<List<Run<V>>>,
  edit ends: List<Int>,
  leaf: Int,
  reach: Int,
) {
  proved require 0 <= leaf < leaves.size, is_tidy(flat(leaves)), is_indexed(leaves, ends)

  claim identical(flat(leaves), flat(old leaves)) and is_indexed(leaves, ends)
  claim leaf < leaves.size and identical(leaves[..leaf], (old leaves)[..leaf])
  claim leaves[leaf].size >= (old leaves)[leaf].size
  claim flat(leaves[leaf + 1..]).first() is not some(next) or next.span.start > reach

  spec given = leaves
  var last_leaf = leaf
  while last_leaf < ends.size
      and ends[last_leaf] <= reach
      and leaves[last_leaf + 1][0].span.start <= reach {
    invariant every i in 0..leaves.size { leaf <= i <= last_leaf or identical(leaves[i], given[i]) }
    invariant identical(leaves[leaf], flat(given[leaf..=last_leaf]))

    last_leaf += 1
    more = leaves[last_leaf].take()
    leaves[leaf].append(more)
  }

  if last_leaf > leaf {
    leaves.remove_range(leaf + 1, last_leaf + 1)
    ends.remove_range(leaf, last_leaf)
  }

  proof leaves_joined(given, old ends, leaves, ends, leaf, last_leaf)
  proof if last_leaf + 1 < given.size { next_leaf_is_later(given, old ends, last_leaf) }
}

// Replaces the runs that overlap or touch a span, which start at `first`, with up to three.
// `earlier` and `later` are the runs of the other leaves.
fn splice<V: Plain + Equal>(
  edit runs: List<Run<V>>,
  first: Int,
  span: Span,
  value: V?,
  earlier: ProofOnly<List<Run<V>>>,
  later: ProofOnly<List<Run<V>>>,
) {
  spec was = earlier + old runs + later

  proved require span.start < span.end, 0 <= first <= runs.size, is_tidy(was)
  proved require is_cut(was, earlier.size + first, span.start - 1)
  proved require later.first() is not some(next) or next.span.start > span.end

  claim is_tidy(earlier + runs + later)
  claim is_assigned(was, earlier + runs + later, span, value)

  var end = first
  while end < runs.size and runs[end].span.start <= span.end { end += 1 }

  spec touched = runs[first..end]
  spec front = earlier + runs[..first]
  spec back = runs[end..] + later
  new = replacements(runs[first..end], span, value)
  proof replaced(front, touched, listed(new), back, span, value)
  overwrite(edit runs, first, end, new)
}

// Returns what's left of the runs that overlap or touch a span, on each side of the span's own run.
inline fn replacements<V: Plain + Equal>(touched: [Run<V>], span: Span, value: V?) -> [Run<V>?; 3] {
  proved require span.start < span.end, is_tidy(touched)
  proved require touched.size == 0
    or (touched[0].span.end >= span.start and touched[touched.size - 1].span.start <= span.end)

  claim is_replacement(touched, listed(result), span, value)

  proof outside_of_span(touched, span)
  var joined = span, left: Run<V>? = none, right: Run<V>? = none
  if not touched.is_empty() {
    (head, tail) = (touched[0], touched[touched.size - 1])
    if head.span.start < span.start {
      if value == head.value {
        joined.start = head.span.start
      } else {
        left = Run { ..head, span: Span { ..head.span, end: span.start } }
      }
    }

    if tail.span.end > span.end {
      if value == tail.value {
        joined.end = tail.span.end
      } else {
        right = Run { ..tail, span: tail.span.after(span) }
      }
    }
  }

  new = [left, value.map(each => Run { span: joined, value: each }), right]
  proof three_runs(new)
  new
}

inline fn overwrite<V: Plain + Equal>(
  edit runs: List<Run<V>>,
  first: Int,
  end: Int,
  new: [Run<V>?; 3],
) {
  proved require 0 <= first <= end <= runs.size

  claim identical(runs, (old runs)[..first] + listed(new) + (old runs)[end..])

  var at = first
  for i, maybe in new {
    invariant at == first + listed(new[..i]).size
    invariant identical(runs, (old runs)[..first] + listed(new[..i]) + (old runs)[min(at, end)..])

    run = maybe else continue
    if at < end { runs[at] = run } else { runs.insert(at, run) }
    at += 1
  }

  if at < end { runs.remove_range(at, end) }
}

// Drops a leaf that has become empty, or splits one that's too long, and brings `ends` up to date.
fn rebalance<V: Plain + Equal>(edit leaves: List<List<Run<V>>>, edit ends: List<Int>, leaf: Int) {
  proved require 0 <= leaf < leaves.size, leaves.size == ends.size + 1
  proved require every i in 0..leaves.size { i == leaf or is_leaf_indexed(leaves, ends, i) }

  claim identical(flat(leaves), flat(old leaves))
  claim is_indexed(leaves, ends)

  spec given = leaves
  proof flat_around(given, leaf)
  size = leaves[leaf].size
  if size == 0 {
    if ends.is_empty() { return }
    leaves.remove(leaf)
    ends.remove(min(leaf, ends.size - 1))
    return
  }

  if leaf < ends.size { ends[leaf] = leaves[leaf][size - 1].span.end }
  if size > leaf_limit {
    upper = leaves[leaf].split_off(size / 2)
    leaves.insert(leaf + 1, upper)
    ends.insert(leaf, leaves[leaf][size / 2 - 1].span.end)
    prove identical(leaves[..leaf], given[..leaf])
      and identical(leaves[leaf + 2..], given[leaf + 1..])
    proof flat_around(leaves, leaf)
  }
}
