// One file: its length, and where its blocks are on the device.

import ./runs { RunMap }
import ./span { Span }

pub type FileId = u32

// The largest size that Stet has.
pub const max_length = 1 << 56

// A block's number on the device is its number in the file plus `shift`. So two neighboring extents
// can be joined exactly if their placements are equal.
//
// Until a block is written, the device still holds its previous owner's bytes there.
pub data Placement { shift: Int, is_written: Bool }

pub data File { length: Int, extents: RunMap<Placement> }

pub fn File.placement(self, block: Int) -> Placement? {
  claim result == @extents.get(block)

  @extents.first_part(Span { start: block, end: block + 1 }).value
}

pub fn File.is_written(self, block: Int) -> Bool { @placement(block)?.is_written else false }

// Returns the longest first part of a span that's consecutive on the device, written or not, and
// its shift. If the span starts with a hole, it returns that, and no shift.
pub fn File.first_stretch(self, blocks: Span) -> (Span, Int?) {
  claim result.0.start == blocks.start < result.0.end <= blocks.end
  claim every block in blocks.start..result.0.end { @extents.get(block)?.shift == result.1 }

  first = @extents.first_part(blocks)
  shift = first.value?.shift
  var stretch = first.span
  while stretch.end < blocks.end {
    next = @extents.first_part(blocks.after(stretch))
    if next.value?.shift != shift { break }
    stretch.end = next.span.end
  }

  (stretch, shift)
}
