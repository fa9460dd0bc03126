const gibibyte = Geometry { block_size: 4096, block_count: 262_144 }

test "the log takes under 2% of a disk with ordinary blocks" {
  layout = Layout.plan(gibibyte, 1024) else panic("it fits")
  expect layout.half(false) == Span { start: 1, end: 2042 }
  expect layout.half(true) == Span { start: 2042, end: 4083 }
  expect layout.data_blocks() == Span { start: 4083, end: 262_144 }
}

expect Layout.plan(Geometry { block_size: 63, block_count: 1000 }, 1) is none
expect Layout.plan(Geometry { block_size: 4096, block_count: 3 }, 1) is none
expect Layout.plan(Geometry { block_size: 4096, block_count: 4 }, 1) is not none
expect Layout.plan(Geometry { block_size: 4096, block_count: 4 }, 1024) is none

test "the first block reads back, unless it's damaged or the device has changed" {
  layout = Layout.plan(gibibyte, 1024) else panic("it fits")
  var block = layout.first_block()
  expect Layout.from_first_block(block, gibibyte) == layout
  expect Layout.from_first_block(block, Geometry { ..gibibyte, block_count: 262_145 }) is none

  block[each(0..41)] ^= 1
  expect Layout.from_first_block(block, gibibyte) is none
}

test "the first block says what shape it was made for, unless its description is damaged" {
  var block = (Layout.plan(gibibyte, 1024) else panic("it fits")).first_block()
  expect formatted_geometry(block[..64]) == gibibyte

  block[each(0..40)] ^= 1
  expect formatted_geometry(block) is none
}
