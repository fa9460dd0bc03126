// The blocks that punches will give back when their turns come.
//
// A block is only kept under the newest punch that covers it. An earlier one may have a write
// behind it, and if it hasn't, the newest gets its turn within the same call.

import ./file { FileId }
import ./outcome { RequestId }
import ./runs { Part, RunMap }
import ./span { Span }

// It's empty unless a punch is waiting, so it usually costs a write next to nothing.
pub type Outgoing { files: Map<FileId, RunMap<RequestId>> }

// The punch that's to give this block back.
pub spec fn Outgoing.punch(self, file: FileId, block: Int) -> RequestId? {
  opaque
  (try @files.get(file)).get(block)
}

// These blocks now have this punch, or none, and every other block is as it was.
pub spec fn Outgoing.is_set(
  self,
  was: Outgoing,
  file: FileId,
  blocks: Span,
  punch: RequestId?,
) -> Bool {
  every id: FileId {
    every block: Int {
      @punch(id, block)
        == if id == file and blocks.has(block) { punch } else { was.punch(id, block) }
    }
  }
}

pub fn Outgoing.new() -> Outgoing {
  claim every file: FileId {
    every block: Int { result.punch(file, block) is none }
  }

  Outgoing { files: Map() }
}

pub fn Outgoing.add(edit self, file: FileId, blocks: Span, punch: RequestId) {
  claim @is_set(old self, file, blocks, punch)

  @files.get_or_insert_by(file, () => RunMap.new()).set(blocks, punch)
}

pub fn Outgoing.remove(edit self, file: FileId, blocks: Span) {
  claim @is_set(old self, file, blocks, none)

  edit punches = @files.get(file) else return
  punches.clear(blocks)
  if punches.is_empty() { _ = @files.swap_remove(file) }
}

// Returns the longest first part of a span whose blocks all have the same punch, or none.
pub fn Outgoing.first_part(self, file: FileId, blocks: Span) -> Part<RequestId> {
  require not blocks.is_empty()

  claim result.span.start == blocks.start < result.span.end <= blocks.end
  claim every block in blocks.start..result.span.end { @punch(file, block) == result.value }

  punches = @files.get(file) else return Part { span: blocks, value: none }
  punches.first_part(blocks)
}
