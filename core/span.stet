// Runs of consecutive block numbers.

// The blocks from `start` up to, but not including, `end`.
pub data Span { start: Int, end: Int }

pub fn Span.count(self) -> Int { @end - @start }

pub fn Span.is_empty(self) -> Bool { @start >= @end }

// What's left of this span once a first part of it has been dealt with.
pub fn Span.after(self, part: Span) -> Span { Span { start: part.end, end: @end } }

pub fn Span.shifted(self, distance: Int) -> Span {
  Span { start: @start + distance, end: @end + distance }
}

// The blocks that hold the bytes from `start` up to `end`.
pub fn covering(start: Int, end: Int, block_size: Int) -> Span {
  require 0 <= start < end, block_size > 0

  // A block is included exactly if it holds one of the bytes, so a request claims no block in vain.
  claim every block: Int {
    (result.start <= block < result.end)
      == (block * block_size < end and start < (block + 1) * block_size)
  }

  Span { start: start / block_size, end: (end - 1) / block_size + 1 }
}

// The blocks that lie wholly beyond a length.
pub fn beyond(length: Int, block_size: Int) -> Span {
  require length >= 0, block_size > 0

  claim every block: Int { (result.start <= block) == (length <= block * block_size) }
  claim result.end == Int.max_value()

  Span { start: length.ceil_div(block_size), end: Int.max_value() }
}

pub spec fn Span.has(self, block: Int) -> Bool { @start <= block < @end }

pub spec fn Span.is_within(self, outer: Span) -> Bool {
  outer.start <= @start and @end <= outer.end
}

pub spec fn Span.overlaps(self, other: Span) -> Bool { @start < other.end and other.start < @end }
