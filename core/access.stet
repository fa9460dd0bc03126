// What a request asks for, and how its bytes fall on a file's blocks.

import ./catalog { FileId }
import ./outcome { RequestId }
import ./span { Span }

pub type Kind = read | write | punch | truncate

// A request for the bytes from `start` up to `end`. For a truncate, those are the ones to zero.
pub data Access { id: RequestId, kind: Kind, file: FileId, start: Int, end: Int }

// Some of the bytes are in this block.
pub spec fn Access.touches(self, block: Int, block_size: Int) -> Bool {
  block * block_size < @end and @start < (block + 1) * block_size
}

// Whether these blocks are wholly in the range.
pub fn Access.covers(self, blocks: Span, block_size: Int) -> Bool {
  @start <= blocks.start * block_size and blocks.end * block_size <= @end
}

// Returns as much of the start of these blocks as can be one piece. A punch's partly covered blocks
// are pieces by themselves, so that its whole blocks never wait for their commands.
pub fn Access.first_part(self, blocks: Span, block_size: Int) -> Span {
  if @kind is :read | :write { return blocks }

  first = Span { ..blocks, end: blocks.start + 1 }
  if not @covers(first, block_size) { return first }
  Span { ..blocks, end: min(blocks.end, @end / block_size) }
}

// Whether any of these bytes is in the block that byte number `length` falls in, or a later one.
pub fn reaches(start: Int, end: Int, length: Int, block_size: Int) -> Bool {
  start < end and length / block_size * block_size < end
}
