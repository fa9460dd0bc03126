// A crash can leave bytes beyond a file's length, in the rest of its last block. A mount zeroes
// that tail, or it would show once the file grew.

import ../device { Interrupted }
import ./catalog { Catalog }
import ./errors { StartError }
import ./file { File, FileId }
import ./layout { Layout }
import ./retrying { read_blocks, write_blocks }

// Returns the damaged files, whose last blocks may still hold bytes beyond their lengths. The log
// isn't told of them, since every mount checks every file.
pub fn zero_tails(catalog: Catalog, layout: Layout) -> Set<FileId> fails Interrupted {
  // No file is passed over, and none is called damaged unless the device failed on it.
  claim if succeeds {
    every id, file in catalog.files {
      if result.has(id) { zero_tail(file) failed StartError(_) } else { zero_tail(file) returned _ }
    }
  }

  claim if succeeds {
    every id in result { catalog.files.has(id) }
  }

  var damaged = Set<FileId>()
  for id, file in catalog.files {
    zero_tail(file, layout) catch StartError(_) { damaged.add(id) }
  }

  damaged
}

// The commit that next moves the length flushes these zeros first.
pub fn zero_tail(file: File, layout: Layout) {
  spec last_block = file.length / layout.block_size

  // It only touches the file's last block, if that's written, and only zeroes what's past the
  // length.
  claim before read_blocks(first, count, _) {
    count == 1
      and file.extents.get(last_block) is some(placement)
      and placement.is_written
      and first == last_block + placement.shift
  }

  claim before write_blocks(first, bytes) {
    any read_blocks(same, _, _) returned stored {
      same == first and bytes.size == stored.size and every i, byte in bytes {
        byte == if i < file.length % layout.block_size { stored[i] } else { 0 }
      }
    }
  }

  // It only succeeds if the device has shown or stored zeros there.
  claim if succeeds and file.extents.get(last_block)?.is_written == true {
    write_blocks returned _ or any read_blocks(_, _, _) returned stored {
      every i, byte in stored { i < file.length % layout.block_size or byte == 0 }
    }
  }

  claim if fails StartError(_) { read_blocks failed _ or write_blocks failed _ }

  (last, used) = (file.length / layout.block_size, file.length % layout.block_size)
  placement = file.placement(last) else return
  if not placement.is_written { return }

  var block = read_blocks(last + placement.shift, 1, layout.block_size)
  if block[used..].all(byte => byte == 0) { return }
  block[used..].fill(0)
  write_blocks(last + placement.shift, block)
}
