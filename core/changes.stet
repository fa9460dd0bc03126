// The records of a catalog's changes that the log hasn't been given yet.

import ./file { FileId, Placement }
import ./records { ExtentRecord, Record }
import ./span { Span }

// So few changes are always worth keeping, however small a snapshot would be.
const few_changes = 256

// The records are dropped once a snapshot would be shorter. That has one for each file and extent.
pub type Changes { records: List<Record>? = none, pub extent_count: Int = 0 }

pub fn Changes.new() -> Changes { Changes {} }

pub fn Changes.note(edit self, change: Record, file_count: Int) {
  edit records = @records else return
  records.push(change)
  if records.size > few_changes + file_count + @extent_count { @records = none }
}

// Returns the changes since the last call, or none if only a snapshot can describe them.
pub fn Changes.take_records(edit self) -> List<Record>? { replace(edit @records, some([])) }

pub fn extent_record(file: FileId, blocks: Span, placement: Placement) -> Record {
  :extent(ExtentRecord {
    file,
    file_block: blocks.start,
    device_block: blocks.start + placement.shift,
    count: blocks.count(),
    is_written: placement.is_written,
  })
}

pub spec fn is_record_of(record: Record, id: FileId, blocks: Span, placement: Placement) -> Bool {
  record is :extent(extent)
    and extent.file == id
    and extent.file_block == blocks.start
    and extent.device_block == blocks.start + placement.shift
    and extent.count == blocks.end - blocks.start
    and extent.is_written == placement.is_written
}
