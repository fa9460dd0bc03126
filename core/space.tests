import random
import ./placement { take_anywhere, take_idle }

fn span(start: Int, end: Int) -> Span { Span { start, end } }

test "it agrees with a flag for each block" (seed: Int) {
  var rng = random.new(seed), space = Space.new(span(0, 40)), is_free = List.filled(40, true)
  var held = List<Span>()
  for _ in 0..100 {
    var taken: Span? = none
    match rng.below(5) {
      0 => {
        start = rng.between(-2, 42)
        wanted = span(start, start + rng.between(1, 6))
        var end = start
        while end < wanted.end and is_free.get(end) == true { end += 1 }
        taken = space.take_from(wanted)
        expect taken == if end > start { some(span(start, end)) } else { none }
      }
      1 => if is_free.has(true) {
        count = rng.between(1, 9)
        largest = is_free.split_where(flag => not flag).map(run => run.size).max() else 0
        taken = take_anywhere(edit space, count, rng.below(9), rng.below(30), rng.chance(0.5))
        expect taken?.count() == min(count, largest)
      }
      2 => if is_free.has(true) {
        count = rng.between(1, 9)
        largest = is_free.split_where(flag => not flag).map(run => run.size).max() else 0
        taken = take_idle(edit space, count, rng.below(30))
        if taken is some(blocks) {
          expect blocks.count() == min(count, largest) and is_free.get(blocks.start - 1) != true
        }
      }
      else => if not held.is_empty() {
        released = held.swap_remove(rng.below(held.size))
        space.release(released)
        is_free[released.start..released.end].fill(true)
      }
    }

    if taken is some(blocks) {
      expect not is_free[blocks.start..blocks.end].has(false)
      is_free[blocks.start..blocks.end].fill(false)
      held.push(blocks)
    }

    if rng.chance(0.1) {
      space.set_rooms(Set.of(List.filled_by(20, _ => rng.below(40))))
    }

    expect space.free_count == is_free.count(flag => flag)

    // Each free run is listed once, so every free block can be found.
    runs = space.free.list().map(run => (run.span.count(), run.span.start))
    expect (space.idle.keys() + space.rooms.keys()).sorted() == runs.sorted()
  }

  for blocks in held { space.release(blocks) }
  expect space.idle.keys() + space.rooms.keys() == [(40, 0)]
}
