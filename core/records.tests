import ../device { Geometry }

// Three records fit in a block.
fn small() -> Layout {
  Layout.plan(Geometry { block_size: 128, block_count: 100 }, 4) else panic("it fits")
}

fn read_log(log: [u8]) -> List<Record>? {
  var reader = Reader.new()
  for block in log.chunks(128) {
    if not reader.push(block) { break }
  }

  copy try reader.committed_records()
}

fn lengths(count: Int) -> List<Record> { List.filled_by(count, i => Record.file(1, i)) }

test "commits read back" (first: List<Record>, second: List<Record>) {
  var position = Position { generation: 7 }
  log = encode_commit(first, small(), edit position) + encode_commit(second, small(), edit position)
  expect read_log(log) == first + second and position.blocks_used * 128 == log.size
}

test "a commit with any byte wrong is dropped whole" {
  var position = Position { generation: 7 }
  var log = encode_commit(lengths(1), small(), edit position)
  log.append(encode_commit(lengths(5), small(), edit position))
  at = each(0..3 * 128)
  log[at] ^= 1
  expect read_log(log) == if at < 128 { none } else { some(lengths(1)) }
}

test "the end of an earlier attempt doesn't finish a later one" {
  var earlier = Position { generation: 7 }, later = Position { generation: 7 }
  var log = encode_commit(lengths(5), small(), edit earlier)
  log[..128].copy_from(encode_commit(lengths(5).reversed(), small(), edit later)[..128])
  expect read_log(log) is none
}

test "a block that has the right checksum and makes no sense is refused" {
  var position = Position { generation: 7 }
  var log = encode_commit(lengths(1), small(), edit position)
  log[each(16, 32, 47)] = 200  // The number of records, a record's kind, and the top of a length.
  checksum = xxh.xxh64(log[8..])
  log.store_le64(0, checksum)
  expect read_log(log) fails Malformed {}
}
