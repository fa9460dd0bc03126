// A device writes whole blocks, so a write that starts or ends inside one has a ragged edge to
// fill. The edge is zeros, unless the block holds bytes of this file that have to be kept.

// Surrounds a write's bytes with zeros. Bytes that need none aren't copied.
pub fn padded(take bytes: List<u8>, front: Size, back: Size) -> List<u8> {
  spec given = old bytes

  claim result.size == front + given.size + back
  claim every i, byte in result {
    byte == if front <= i < front + given.size { given[i - front] } else { 0 }
  }

  if front == 0 and back == 0 { return bytes }

  var blocks = List<u8>()
  blocks.reserve_exact(front + bytes.size + back)
  blocks.grow_by(front, 0)
  blocks.extend(bytes)
  blocks.grow_by(back, 0)
  blocks
}

// Replaces the zeros at the front of a padded write with what its first block holds there.
pub fn keep_front(edit blocks: [u8], front: Size, stored: [u8]) {
  require front <= stored.size <= blocks.size

  claim every i, byte in blocks {
    byte == if i < front { stored[i] } else { (old blocks)[i] }
  }

  blocks[..front].copy_from(stored[..front])
}

// Replaces the zeros at the back of a padded write with what its last block holds there.
pub fn keep_back(edit blocks: [u8], back: Size, stored: [u8]) {
  require back <= stored.size <= blocks.size

  spec last_block = blocks.size - stored.size

  claim every i, byte in blocks {
    byte == if i >= blocks.size - back { stored[i - last_block] } else { (old blocks)[i] }
  }

  size = blocks.size
  blocks[size - back..].copy_from(stored[stored.size - back..])
}
