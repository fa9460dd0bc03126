// A plain version of a file, written from the spec's words. It applies writes one at a time, in the
// order that they were submitted, and keeps the values that each byte may then have.

// The simulated disk starts full of this, and no test ever writes it.
pub const leftover: u8 = 255

pub type PlainFile { choices: List<List<u8>> = [] }

pub fn PlainFile.new() -> PlainFile { PlainFile {} }

// A write that isn't known to have succeeded may or may not have changed each of its bytes.
pub fn PlainFile.apply(edit self, offset: Int, bytes: [u8], is_certain: Bool) {
  @choices.grow_to(offset + bytes.size, [0])
  for i, byte in bytes {
    if is_certain { @choices[offset + i].clear() }
    @choices[offset + i].push(byte)
  }
}

// Makes a range zeros. If that isn't certain, each byte may also be as before.
pub fn PlainFile.zero(edit self, start: Int, end: Int, is_certain: Bool) {
  for at in start..min(end, @choices.size) {
    if is_certain { @choices[at].clear() }
    @choices[at].push(0)
  }
}

// Returns the first place where a read shows a byte that the file can't hold.
pub fn PlainFile.find_wrong(self, offset: Int, bytes: [u8]) -> Int? {
  for i, byte in bytes {
    is_possible = if @choices.get(offset + i) is some(values) {
      values.has(byte)
    } else {
      byte == 0
    }

    if not is_possible { return offset + i }
  }

  none
}
