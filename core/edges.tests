expect padded([7, 8], 1, 3) == [0, 7, 8, 0, 0, 0]

test "each edge is kept from its own block" {
  var blocks = padded([7, 7, 7, 7, 7], 2, 1)
  keep_back(edit blocks, 1, [5, 6, 8, 9])
  expect blocks == [0, 0, 7, 7, 7, 7, 7, 9]
  keep_front(edit blocks, 2, [1, 2, 3, 4])
  expect blocks == [1, 2, 7, 7, 7, 7, 7, 9]
}
