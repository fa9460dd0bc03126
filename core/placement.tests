fn span(start: Int, end: Int) -> Span { Span { start, end } }

test "the first extent starts the disk, and later ones leave their neighbors room to grow" {
  var space = Space.new(span(10, 112))
  expect take_anywhere(edit space, 2, 0) == span(10, 12)
  expect take_anywhere(edit space, 2, 0) == span(61, 63)
  expect space.take_from(span(12, 100)) == span(12, 61)
  expect space.take_from(span(62, 64)) is none
}

test "room is left for the blocks that come earlier in the file, if there's enough" {
  var space = Space.new(span(0, 100))
  expect take_anywhere(edit space, 1, 99) == span(99, 100)
  expect take_anywhere(edit space, 1, 99) == span(0, 1)
}

test "an extent that needs little room leaves the rest of the run whole" {
  var space = Space.new(span(0, 100))
  expect take_anywhere(edit space, 1, 0, room: 0) == span(0, 1)
  expect take_anywhere(edit space, 1, 0, room: 0) == span(99, 100)
  expect take_anywhere(edit space, 2, 0, room: 7) == span(90, 92)
  expect take_anywhere(edit space, 1, 3, room: 7, is_backward: true) == span(11, 12)
}

// Only these blocks are free, and they've all been released.
fn space_with(runs: [Span]) -> Space {
  var space = Space.new(span(0, 1000))
  _ = space.take_from(space.whole)
  for run in runs { space.release(run) }
  space
}

test "the smallest idle run that has enough room is taken from its start" {
  var space = space_with([span(0, 3), span(10, 20), span(30, 50), span(100, 260), span(300, 400)])
  expect take_idle(edit space, 1, room: 10) == span(30, 31)

  // It asks for at least a sixteenth of the largest run.
  expect take_idle(edit space, 1, room: 0) == span(10, 11)
}

test "if no idle run has enough room, the largest is taken, unless it's under half of another" {
  var space = space_with([span(0, 40), span(100, 160), span(200, 270), span(300, 401)])
  _ = space.take_from(span(300, 301))
  expect take_idle(edit space, 1, room: 999) == span(200, 201)
  expect take_idle(edit space, 1, room: 999) == span(100, 101)
  expect take_idle(edit space, 1, room: 999) is none
}

test "an extent's room is never idle, until the blocks in front of it are released" {
  var space = space_with([span(10, 20)])
  expect take_idle(edit space, 2, room: 0) == span(10, 12)
  space.release(span(20, 30))
  expect take_idle(edit space, 1, room: 0) is none
  space.release(span(10, 12))
  expect take_idle(edit space, 1, room: 0) == span(10, 11)
}
