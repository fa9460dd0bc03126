import random

fn span(start: Int, end: Int) -> Span { Span { start, end } }

test "the first extent starts the disk, and later ones leave their neighbors room to grow" {
  var space = Space.new(span(10, 112))
  expect space.take_anywhere(2, 0) == span(10, 12)
  expect space.take_anywhere(2, 0) == span(61, 63)
  expect space.take_from(span(12, 100)) == span(12, 61)
  expect space.take_from(span(62, 64)) is none
}

test "room is left for the blocks that come earlier in the file, if there's enough" {
  var space = Space.new(span(0, 100))
  expect space.take_anywhere(1, 99) == span(99, 100)
  expect space.take_anywhere(1, 99) == span(0, 1)
}

test "an extent that needs little room leaves the rest of the run whole" {
  var space = Space.new(span(0, 100))
  expect space.take_anywhere(1, 0, room: 0) == span(0, 1)
  expect space.take_anywhere(1, 0, room: 0) == span(99, 100)
  expect space.take_anywhere(2, 0, room: 7) == span(90, 92)
  expect space.take_anywhere(1, 3, room: 7, is_backward: true) == span(11, 12)
}

// Only these blocks are free, and they've all been released.
fn space_with(runs: [Span]) -> Space {
  var space = Space.new(span(0, 1000))
  _ = space.take_from(space.whole)
  for run in runs { space.release(run) }
  space
}

test "the smallest idle run that has enough room is taken from its start" {
  var space = space_with([span(0, 3), span(10, 20), span(30, 50), span(100, 260), span(300, 400)])
  expect space.take_idle(1, room: 10) == span(30, 31)

  // It asks for at least a sixteenth of the largest run.
  expect space.take_idle(1, room: 0) == span(10, 11)
}

test "if no idle run has enough room, the largest is taken, unless it's under half of another" {
  var space = space_with([span(0, 40), span(100, 160), span(200, 270), span(300, 401)])
  _ = space.take_from(span(300, 301))
  expect space.take_idle(1, room: 999) == span(200, 201)
  expect space.take_idle(1, room: 999) == span(100, 101)
  expect space.take_idle(1, room: 999) is none
}

test "an extent's room is never idle, until the blocks in front of it are released" {
  var space = space_with([span(10, 20)])
  expect space.take_idle(2, room: 0) == span(10, 12)
  space.release(span(20, 30))
  expect space.take_idle(1, room: 0) is none
  space.release(span(10, 12))
  expect space.take_idle(1, room: 0) == span(10, 11)
}

test "it agrees with a flag for each block" (seed: Int) {
  var rng = random.new(seed), space = Space.new(span(0, 40)), is_free = List.filled(40, true)
  var held = List<Span>()
  for _ in 0..100 {
    var taken: Span? = none
    match rng.below(5) {
      0 => {
        start = rng.between(-2, 42)
        wanted = span(start, start + rng.between(1, 6))
        var end = start
        while end < wanted.end and is_free.get(end) == true { end += 1 }
        taken = space.take_from(wanted)
        expect taken == if end > start { some(span(start, end)) } else { none }
      }
      1 => if is_free.has(true) {
        count = rng.between(1, 9)
        largest = is_free.split_where(flag => not flag).map(run => run.size).max() else 0
        taken = space.take_anywhere(count, rng.below(9), rng.below(30), rng.chance(0.5))
        expect taken?.count() == min(count, largest)
      }
      2 => if is_free.has(true) {
        count = rng.between(1, 9)
        largest = is_free.split_where(flag => not flag).map(run => run.size).max() else 0
        taken = space.take_idle(count, rng.below(30))
        if taken is some(blocks) {
          expect blocks.count() == min(count, largest) and is_free.get(blocks.start - 1) != true
        }
      }
      else => if not held.is_empty() {
        released = held.swap_remove(rng.below(held.size))
        space.release(released)
        is_free[released.start..released.end].fill(true)
      }
    }

    if taken is some(blocks) {
      expect not is_free[blocks.start..blocks.end].has(false)
      is_free[blocks.start..blocks.end].fill(false)
      held.push(blocks)
    }

    if rng.chance(0.1) {
      space.set_rooms(Set.of(List.filled_by(20, _ => rng.below(40))))
    }

    expect space.free_count == is_free.count(flag => flag)

    // Each free run is listed once, so every free block can be found.
    runs = space.free.list().map(run => (run.span.count(), run.span.start))
    expect (space.idle.keys() + space.rooms.keys()).sorted() == runs.sorted()
  }

  for blocks in held { space.release(blocks) }
  expect space.idle.keys() + space.rooms.keys() == [(40, 0)]
}
