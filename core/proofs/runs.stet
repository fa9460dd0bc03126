// The lemmas behind RunMap's claims. They treat its leaves as one list of runs.

part of runs

// The runs before this position end by the block, and the rest end after it.
spec fn is_cut<V: Plain + Equal>(runs: [Run<V>], at: Int, block: Int) -> Bool {
  0 <= at <= runs.size
    and (at == 0 or runs[at - 1].span.end <= block)
    and (at == runs.size or block < runs[at].span.end)
}

spec fn is_assigned<V: Plain + Equal>(was: [Run<V>], now: [Run<V>], span: Span, value: V?) -> Bool {
  every block: Int {
    value_in(now, block) == if span.has(block) { value } else { value_in(was, block) }
  }
}

// The new runs have the right values, and only reach beyond the span as the touched ones did.
spec fn is_replacement<V: Plain + Equal>(
  touched: [Run<V>],
  new: [Run<V>],
  span: Span,
  value: V?,
) -> Bool {
  is_tidy(new) and is_assigned(touched, new, span, value) and every run in new {
    (run.span.start >= span.start
        or (touched.first() is some(head)
          and run.span.start == head.span.start
          and run.value == head.value))
      and (run.span.end <= span.end
        or (touched.last() is some(tail)
          and run.span.end == tail.span.end
          and run.value == tail.value))
  }
}

spec fn listed<V: Plain + Equal>(maybes: [Run<V>?]) -> [Run<V>] {
  maybes.flat_map(maybe => if maybe is some(run) { [run] } else { [] })
}

proof fn flat_around<V: Plain + Equal>(leaves: [List<Run<V>>], leaf: Int) {
  require 0 <= leaf < leaves.size

  claim identical(flat(leaves), flat(leaves[..leaf]) + leaves[leaf] + flat(leaves[leaf + 1..]))
  claim leaf > 0 or flat(leaves[..leaf]).size == 0
  claim leaf + 1 < leaves.size or flat(leaves[leaf + 1..]).size == 0
}

proof fn leaves_joined<V: Plain + Equal>(
  was: [List<Run<V>>],
  old_ends: [Int],
  now: [List<Run<V>>],
  ends: [Int],
  first: Int,
  last: Int,
) {
  require 0 <= first <= last < was.size, is_indexed(was, old_ends), was.size == old_ends.size + 1
  require identical(now, was[..first] + [flat(was[first..=last])] + was[last + 1..])
  require identical(ends, old_ends[..first] + old_ends[last..])

  claim identical(flat(now), flat(was))
  claim is_indexed(now, ends)

  prove identical(was, was[..first] + was[first..=last] + was[last + 1..])
}

proof fn next_leaf_is_later<V: Plain + Equal>(leaves: [List<Run<V>>], ends: [Int], leaf: Int) {
  require 0 <= leaf < ends.size,
    leaves.size == ends.size + 1,
    is_tidy(flat(leaves)),
    is_indexed(leaves, ends)

  claim flat(leaves[leaf + 1..]).first() is some(next)
    and leaves[leaf + 1].first() == next
    and ends[leaf] <= next.span.start

  unfold is_indexed(leaves, ends)
  prove is_leaf_indexed(leaves, ends, leaf), is_leaf_indexed(leaves, ends, leaf + 1)
  flat_around(leaves, leaf)
}

proof fn run_is_whole<V: Plain + Equal>(runs: [Run<V>], at: Int) {
  require is_tidy(runs), 0 <= at < runs.size

  claim runs[at].span.start < runs[at].span.end
  claim every block in runs[at].span.start..runs[at].span.end {
    value_in(runs, block) == runs[at].value
  }

  claim value_in(runs, runs[at].span.start - 1) != runs[at].value

  claim value_in(runs, runs[at].span.end) != runs[at].value
}

// There's nothing between the run at this position and the one before it.
proof fn gap_is_empty<V: Plain + Equal>(runs: [Run<V>], at: Int) {
  require is_tidy(runs), 0 <= at <= runs.size

  claim every block: Int {
    if (at == 0 or runs[at - 1].span.end <= block)
        and (at == runs.size or block < runs[at].span.start) {
      value_in(runs, block) is none
    }
  }
}

proof fn outside_of_span<V: Plain + Equal>(touched: [Run<V>], span: Span) {
  require is_tidy(touched)
  require touched.size == 0
    or (touched[0].span.end >= span.start and touched[touched.size - 1].span.start <= span.end)

  claim every block: Int {
    if block < span.start {
      value_in(touched, block)
        == if touched.first() is some(head) and head.span.start <= block {
          some(head.value)
        } else {
          none
        }
    }
  }

  claim every block: Int {
    if block >= span.end {
      value_in(touched, block)
        == if touched.last() is some(tail) and block < tail.span.end {
          some(tail.value)
        } else {
          none
        }
    }
  }
}

spec fn value_of<V: Plain + Equal>(maybe: Run<V>?, block: Int) -> V? {
  if maybe is some(run) and run.span.has(block) { run.value } else { none }
}

spec fn may_precede<V: Plain + Equal>(a: Run<V>?, b: Run<V>?) -> Bool {
  a is not some(left) or b is not some(right) or precedes(left, right)
}

proof fn three_runs<V: Plain + Equal>(new: [Run<V>?]) {
  require new.size == 3,
    every maybe in new { maybe is not some(run) or run.span.start < run.span.end }
  require may_precede(new[0], new[1]), may_precede(new[1], new[2]), may_precede(new[0], new[2])

  claim is_tidy(listed(new))
  claim every run in listed(new) { new[0] == run or new[1] == run or new[2] == run }
  claim every block: Int {
    value_in(listed(new), block)
      == (value_of(new[0], block) else value_of(new[1], block) else value_of(new[2], block))
  }
}

proof fn value_in_join<V: Plain + Equal>(a: [Run<V>], b: [Run<V>], block: Int) {
  claim value_in(a + b, block) == (value_in(a, block) else value_in(b, block))
}

// Replacing the runs that touch a span leaves the runs on each side as they should be.
proof fn replaced<V: Plain + Equal>(
  front: [Run<V>],
  touched: [Run<V>],
  new: [Run<V>],
  back: [Run<V>],
  span: Span,
  value: V?,
) {
  require span.start < span.end,
    is_tidy(front + touched + back),
    is_replacement(touched, new, span, value)
  require front.size == 0 or front[front.size - 1].span.end < span.start
  require back.size == 0 or span.end < back[0].span.start

  claim is_tidy(front + new + back)
  claim is_assigned(front + touched + back, front + new + back, span, value)

  // A block's value comes from whichever of the three lists has it.
  prove every block: Int {
    value_in(front + new + back, block)
      == if span.has(block) { value } else { value_in(front + touched + back, block) }
  } by {
    value_in_join(front + touched, back, block)
    value_in_join(front, touched, block)
    value_in_join(front, new, block)
  }
}
