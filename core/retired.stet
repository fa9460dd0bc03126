// The device blocks that were given back, or whose files were removed. Until that's durable, a
// crash could return them to their file, which would then show the bytes of whichever file had been
// given them. So they aren't free, but the file that gave one back may take it again, at the same
// place.
//
// They're retired in numbered batches. A commit closes a batch when it begins, and if it succeeds,
// frees what's left of that batch and of the earlier ones.

import ./file { FileId }
import ./file_runs { FileRuns }
import ./runs { RunMap }
import ./space { Space }
import ./span { Span }

// A block's number on the device is its number in the file plus `shift`.
pub data GivenBack { shift: Int, batch: Int }

pub type Retired {
  pub readonly open_batch: Int,
  batches: RunMap<Int>,                          // By device block.
  pub readonly given_back: FileRuns<GivenBack>,  // By file block. A removed file has none.
}
  claim every block: Int {
    @batches.get(block) is not some(batch) or batch <= @open_batch
  }
  claim are_retired(@given_back, @batches)
  // No block joins a batch that has been closed, so a commit frees none that came after it began.
  claim every method {
    @open_batch >= old @open_batch and every block: Int {
      @batch(block) is not some(batch)
        or batch == old @open_batch
        or (old self).batch(block) == batch
    }
  }

// Each block that a file may take again is retired, and is at no other place of any file.
spec fn are_retired(given_back: FileRuns<GivenBack>, batches: RunMap<Int>) -> Bool {
  every file: FileId {
    every block: Int {
      if given_back.get(file, block) is some(given) {
        batches.get(block + given.shift) == given.batch and every other_file: FileId {
          every other: Int {
            if given_back.get(other_file, other) is some(same)
                and other + same.shift == block + given.shift {
              other_file == file and other == block
            }
          }
        }
      }
    }
  }
}

// The batch that this device block was retired in, or none if it isn't retired.
pub spec fn Retired.batch(self, block: Int) -> Int? { @batches.get(block) }

// What this file may take again at this place.
pub spec fn Retired.given(self, file: FileId, block: Int) -> GivenBack? {
  @given_back.get(file, block)
}

pub spec fn Retired.is_empty(self) -> Bool {
  every block: Int { @batch(block) is none }
}

// These device blocks are now in this batch, or none, and every other is as it was.
pub spec fn Retired.has_set_batch(self, was: Retired, place: Span, batch: Int?) -> Bool {
  @open_batch == was.open_batch and every block: Int {
    @batch(block) == if place.has(block) { batch } else { was.batch(block) }
  }
}

// This is what the file may now take again at these blocks, and every other place is as it was.
pub spec fn Retired.has_set_given(
  self,
  was: Retired,
  file: FileId,
  blocks: Span,
  given: GivenBack?,
) -> Bool {
  every id: FileId {
    every block: Int {
      @given(id, block)
        == if id == file and blocks.has(block) { given } else { was.given(id, block) }
    }
  }
}

// This file may take nothing again, and the others may take what they could.
pub spec fn Retired.has_forgotten(self, was: Retired, file: FileId) -> Bool {
  every id: FileId {
    every block: Int {
      @given(id, block) == if id == file { none } else { was.given(id, block) }
    }
  }
}

// The blocks of this batch and of the earlier ones are gone, and the rest are as they were.
pub spec fn Retired.has_released(self, was: Retired, last_batch: Int) -> Bool {
  @open_batch == was.open_batch
    and (every block: Int {
      @batch(block) == if was.is_due(block, last_batch) { none } else { was.batch(block) }
    })
    and every file: FileId {
      every block: Int {
        @given(file, block) == kept(was.given(file, block), last_batch)
      }
    }
}

pub spec fn Retired.is_due(self, block: Int, last_batch: Int) -> Bool {
  @batch(block) is some(batch) and batch <= last_batch
}

pub fn Retired.new() -> Retired {
  claim result.is_empty()

  Retired { open_batch: 0, batches: RunMap.new(), given_back: FileRuns.new() }
}

// Retires device blocks that no file may take again.
pub fn Retired.add(edit self, place: Span) {
  proved require every block in place.start..place.end { @batch(block) is none }

  claim @has_set_batch(old self, place, @open_batch) and identical(@given_back, old @given_back)

  @batches.set(place, @open_batch)
}

// Retires the device blocks that a file had here, and lets it take them again.
pub fn Retired.give_back(edit self, file: FileId, blocks: Span, shift: Int) {
  proved require every block in blocks.start + shift..blocks.end + shift { @batch(block) is none }

  claim @has_set_batch(old self, blocks.shifted(shift), @open_batch)
  claim @has_set_given(old self, file, blocks, GivenBack { shift, batch: @open_batch })

  @add(blocks.shifted(shift))
  @given_back.set(file, blocks, GivenBack { shift, batch: @open_batch })
}

pub fn Retired.take_again(edit self, file: FileId, blocks: Span, shift: Int) {
  proved require every block in blocks.start..blocks.end { @given(file, block)?.shift == shift }

  claim @has_set_batch(old self, blocks.shifted(shift), none)
  claim @has_set_given(old self, file, blocks, none)

  // No other place has these device blocks.
  prove every id: FileId {
    every block: Int {
      if @given(id, block) is some(other) and blocks.has(block + other.shift - shift) {
        id == file and other.shift == shift
      }
    }
  } by {
    if @given(id, block) is some(other) and blocks.has(block + other.shift - shift) {
      prove @given(file, block + other.shift - shift)?.shift == shift
    }
  }

  @given_back.clear(file, blocks)
  @batches.clear(blocks.shifted(shift))
  prove @has_set_given(old self, file, blocks, none)
}

// What a file gave back stays retired, but a later file with its number can't take it.
pub fn Retired.forget(edit self, file: FileId) {
  claim identical(@batches, old @batches) and @open_batch == old @open_batch
  claim @has_forgotten(old self, file)

  @given_back.forget(file)
}

// Returns the number of the batch that it closes.
pub fn Retired.close_batch(edit self) -> Int {
  claim result == old @open_batch and @open_batch == result + 1
  claim identical(@batches, old @batches) and identical(@given_back, old @given_back)

  @open_batch += 1
  @open_batch - 1
}

// Frees the blocks of this batch and of the earlier ones.
pub fn Retired.release(edit self, last_batch: Int, edit space: Space) {
  proved require every block: Int {
    @batch(block) is none or (space.whole.has(block) and not space.is_free(block))
  }

  claim @has_released(old self, last_batch) and space.whole == old space.whole
  claim every block: Int {
    space.is_free(block) == ((old space).is_free(block) or (old self).is_due(block, last_batch))
  }

  if @batches.is_empty() { return }

  given_back = @given_back.filter(given => given.batch > last_batch)
  batches = release_through(@batches, last_batch, edit space)
  self = Retired { open_batch: @open_batch, batches, given_back }
}

// Returns the later batches.
fn release_through(batches: RunMap<Int>, last_batch: Int, edit space: Space) -> RunMap<Int> {
  proved require every block: Int {
    batches.get(block) is none or (space.whole.has(block) and not space.is_free(block))
  }

  claim space.whole == old space.whole
  claim every block: Int {
    if batches.get(block) is some(batch) and batch <= last_batch {
      space.is_free(block) and result.get(block) is none
    } else {
      space.is_free(block) == (old space).is_free(block) and result.get(block) == batches.get(block)
    }
  }

  var later = RunMap<Int>.new()
  runs = batches.list()
  for i, run in runs {
    invariant every block: Int {
      if runs[..i].any(done => done.span.has(block)) and batches.get(block) is some(batch) {
        space.is_free(block) == (batch <= last_batch)
          and later.get(block) == if batch <= last_batch { none } else { some(batch) }
      } else {
        space.is_free(block) == (old space).is_free(block) and later.get(block) is none
      }
    }

    prove batches.get(run.span.start) == run.value, batches.get(run.span.end - 1) == run.value
    if run.value <= last_batch { space.release(run.span) } else { later.set(run.span, run.value) }
  }

  later
}

pub spec fn kept(given: GivenBack?, last_batch: Int) -> GivenBack? {
  if given is some(each) and each.batch > last_batch { given } else { none }
}
