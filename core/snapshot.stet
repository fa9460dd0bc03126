// Describes a whole catalog as records for the log.

import ./catalog { Catalog }
import ./changes { extent_record, is_record_of }
import ./file { FileId }
import ./records { Record }

pub fn snapshot(catalog: Catalog) -> List<Record> {
  claim every record in result { agrees_with(catalog, record) }
  claim every id, _ in catalog.files { is_described(catalog, id, result) }

  var all = List<Record>()
  for id, file in catalog.files {
    invariant every record in all { agrees_with(catalog, record) }
    invariant every other, _ in catalog.files {
      _rest.has(other) or is_described(catalog, other, all)
    }

    spec earlier = all
    all.push(:file(id, file.length))
    extents = file.extents.list()
    prove every block: Int { catalog.placement(id, block) == file.extents.get(block) }
    for i, run in extents {
      invariant every record in all { agrees_with(catalog, record) }
      invariant earlier.is_prefix_of(all) and all.size == earlier.size + 1 + i
      invariant all[earlier.size] is :file(same, _) and same == id
      invariant every j in 0..i {
        is_record_of(all[earlier.size + 1 + j], id, extents[j].span, extents[j].value)
      }

      all.push(extent_record(id, run.span, run.value))
    }

    prove is_described(catalog, id, all) by {
      prove every j, run in extents {
        every block in run.span.start..run.span.end {
          mentions(all[earlier.size + 1 + j], id, block)
        }
      }
    }
  }

  all
}

// What this record says is so. In particular, it only calls a block written if it is.
pub spec fn agrees_with(catalog: Catalog, record: Record) -> Bool {
  match record {
    :file(id, length) => catalog.length(id) == length
    :extent(extent) => every block in extent.file_block..extent.file_block + extent.count {
      catalog.placement(extent.file, block) is some(placement)
        and placement.shift == extent.device_block - extent.file_block
        and placement.is_written == extent.is_written
    }
    :removal(id) => not catalog.files.has(id)
    :hole(hole) => every block in hole.file_block..hole.file_block + hole.count {
      catalog.placement(hole.file, block) is none
    }
  }
}

// The records give this file's length, and each of its blocks.
pub spec fn is_described(catalog: Catalog, id: FileId, all: [Record]) -> Bool {
  all.any(record => record is :file(same, _) and same == id) and every block: Int {
    catalog.placement(id, block) is none or all.any(record => mentions(record, id, block))
  }
}

spec fn mentions(record: Record, id: FileId, block: Int) -> Bool {
  record is :extent(extent)
    and extent.file == id
    and extent.file_block <= block < extent.file_block + extent.count
}
