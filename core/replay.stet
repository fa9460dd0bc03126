// Rebuilds a catalog from the log's records.

import ./catalog { Catalog }
import ./file { FileId, Placement, max_length }
import ./records { ExtentRecord, Malformed, Record }
import ./span { Span }

// Applies one record. It fails rather than give a block to two places.
pub fn replay(edit catalog: Catalog, record: Record) fails Malformed {
  proved require catalog.retired.is_empty()

  claim catalog.retired.is_empty()
  claim if succeeds {
    match record {
      :file(id, length) => catalog.length(id) == length and catalog.has_same_blocks(old catalog)
      :extent(extent) => has_replayed(old catalog, catalog, extent)
      :removal(id) => not catalog.files.has(id)
      :hole(hole) => catalog.has_given_back(
        old catalog,
        hole.file,
        hole.file_block,
        hole.file_block + hole.count,
      )
    }
  }

  match record {
    :file(id, length) => {
      if not catalog.files.has(id) {
        catalog.create(id) catch _ { fail Malformed {} }
      }

      catalog.set_length(id, length)
    }
    :extent(extent) => replay_extent(edit catalog, extent)
    :removal(id) => {
      catalog.remove(id) catch _ { fail Malformed {} }
      free_at_once(edit catalog)
    }
    :hole(hole) => {
      if not catalog.files.has(hole.file) { fail Malformed {} }
      catalog.give_back(hole.file, Span {
        start: hole.file_block,
        end: hole.file_block + hole.count,
      })

      free_at_once(edit catalog)
    }
  }
}

// The catalog retires the blocks that a file loses, to wait until the log says so. Here the log
// already does, and its next record may give them to a file, which needs them to be free.
fn free_at_once(edit catalog: Catalog) { catalog.release(catalog.retired.open_batch) }

fn replay_extent(edit catalog: Catalog, extent: ExtentRecord) fails Malformed {
  proved require catalog.retired.is_empty()

  claim if succeeds { has_replayed(old catalog, catalog, extent) }
  claim catalog.has_same_lengths(old catalog)

  id = extent.file
  blocks = Span { start: extent.file_block, end: extent.file_block + extent.count }
  placement = Placement {
    shift: extent.device_block - extent.file_block,
    is_written: extent.is_written,
  }

  if not catalog.files.has(id) or blocks.is_empty() or blocks.end > max_length { fail Malformed {} }
  if not catalog.restore(id, blocks, placement) { fail Malformed {} }
}

// The record's blocks are as it says, and every other block is as it was.
pub spec fn has_replayed(was: Catalog, now: Catalog, extent: ExtentRecord) -> Bool {
  every id: FileId {
    every block: Int {
      if id == extent.file and extent.file_block <= block < extent.file_block + extent.count {
        now.placement(id, block) is some(placement)
          and placement.shift == extent.device_block - extent.file_block
          and placement.is_written == extent.is_written
      } else {
        now.placement(id, block) == was.placement(id, block)
      }
    }
  }
}
