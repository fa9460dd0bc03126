import random

fn span(start: Int, end: Int) -> Span { Span { start, end } }

test "a run splits in three, and joins up again" {
  var map = RunMap<Bool>.new()
  map.set(span(0, 10), false)
  map.set(span(4, 6), true)
  expect map.list().map(each => each.span) == [span(0, 4), span(4, 6), span(6, 10)]

  map.set(span(4, 6), false)
  expect map.list() == [Run { span: span(0, 10), value: false }]
}

// The plain version keeps a value for each block.
fn plain_runs(values: [Int?]) -> List<Run<Int>> {
  var runs = List<Run<Int>>()
  for block, maybe in values {
    value = maybe else continue
    if block > 0 and values[block - 1] == value {
      runs[runs.size - 1].span.end += 1
    } else {
      runs.push(Run { span: span(block, block + 1), value })
    }
  }

  runs
}

fn expect_same(map: RunMap<Int>, values: [Int?], asked: Span) {
  runs = plain_runs(values)
  expect map.list() == runs and map.run_count == runs.size
  expect map.at_or_after(asked.start) == runs.first_where(each => each.span.end > asked.start)
  expect map.before(asked.start) == runs.last_where(each => each.span.end <= asked.start)

  var end = asked.start
  while end < asked.end and values[end] == values[asked.start] { end += 1 }
  expect map.first_part(asked) == Part { span: span(asked.start, end), value: values[asked.start] }
}

fn random_span(edit rng: random.Rng, size: Int, longest: Int) -> Span {
  start = rng.below(size)
  span(start, min(size, start + rng.between(1, longest)))
}

fn random_change(edit rng: random.Rng, edit map: RunMap<Int>, edit values: [Int?], longest: Int) {
  changed = random_span(edit rng, values.size, longest)
  value: Int? = if rng.chance(0.25) { none } else { rng.below(3) }
  if value is some(number) { map.set(changed, number) } else { map.clear(changed) }
  values[changed.start..changed.end].fill(value)
}

test "it agrees with a value for each block" (seed: Int) {
  var rng = random.new(seed), map = RunMap<Int>.new(), values = List<Int?>.filled(24, none)
  for _ in 0..60 {
    random_change(edit rng, edit map, edit values, 8)
    expect_same(map, values, random_span(edit rng, values.size, 24))
  }
}

test "it still agrees with thousands of runs, and with changes that sweep many away" {
  var rng = random.new(each(0..3)), map = RunMap<Int>.new(), values = List<Int?>.filled(6000, none)
  for _ in 0..40 {
    for _ in 0..600 { random_change(edit rng, edit map, edit values, 3) }
    random_change(edit rng, edit map, edit values, 2500)
    expect_same(map, values, random_span(edit rng, values.size, 24))
  }
}
