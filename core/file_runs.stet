// A value for some of the blocks of each file, kept in runs.

import ./file { FileId }
import ./runs { Part, RunMap }
import ./span { Span }

// Clearing a file's last run leaves its entry, so that runs can come and go without allocating.
// Only `forget` and `filter` drop one.
pub type FileRuns<V: Plain + Equal> { files: Map<FileId, RunMap<V>> }

pub spec fn FileRuns.get(self, file: FileId, block: Int) -> V? {
  opaque
  (try @files.get(file)).get(block)
}

// These blocks now have this value, or none, and every other block is as it was.
pub spec fn FileRuns.is_set(self, was: FileRuns<V>, file: FileId, blocks: Span, value: V?) -> Bool {
  every id: FileId {
    every block: Int {
      @get(id, block) == if id == file and blocks.has(block) { value } else { was.get(id, block) }
    }
  }
}

pub fn FileRuns.new() -> FileRuns<V> {
  claim every file: FileId {
    every block: Int { result.get(file, block) is none }
  }

  FileRuns { files: Map() }
}

pub fn FileRuns.has_any(self, file: FileId) -> Bool {
  claim result == any block: Int { @get(file, block) is not none }

  runs = @files.get(file) else return false
  not runs.is_empty()
}

// Whether this block of a file has a value, or a later one does.
pub fn FileRuns.has_any_from(self, file: FileId, first: Int) -> Bool {
  claim result == any block: Int { first <= block and @get(file, block) is not none }

  runs = @files.get(file) else return false
  run = runs.at_or_after(first) else return false
  prove @get(file, run.span.end - 1) is not none
  true
}

// Returns the longest first part of a span whose blocks all have the same value, or none.
pub fn FileRuns.first_part(self, file: FileId, blocks: Span) -> Part<V> {
  require not blocks.is_empty()

  claim result.span.start == blocks.start < result.span.end <= blocks.end
  claim every block in blocks.start..result.span.end { @get(file, block) == result.value }

  runs = @files.get(file) else return Part { span: blocks, value: none }
  runs.first_part(blocks)
}

pub fn FileRuns.set(edit self, file: FileId, blocks: Span, value: V) {
  claim @is_set(old self, file, blocks, value)

  @files.get_or_insert_by(file, () => RunMap.new()).set(blocks, value)
}

// Sets just the part that `first_part` would find, and returns that as it was.
pub fn FileRuns.set_first_part(edit self, file: FileId, blocks: Span, value: V) -> Part<V> {
  claim result.span.start == blocks.start < result.span.end <= blocks.end
  claim every block in blocks.start..result.span.end { (old self).get(file, block) == result.value }
  claim @is_set(old self, file, result.span, value)

  edit runs = @files.get_or_insert_by(file, () => RunMap.new())
  part = runs.first_part(blocks)
  runs.set(part.span, value)
  part
}

pub fn FileRuns.clear(edit self, file: FileId, blocks: Span) {
  claim @is_set(old self, file, blocks, none)

  edit runs = @files.get(file) else return
  if not runs.is_empty() { runs.clear(blocks) }
}

// Clears all of a file's blocks, and drops its entry.
pub fn FileRuns.forget(edit self, file: FileId) {
  claim every id: FileId {
    every block: Int {
      @get(id, block) == if id == file { none } else { (old self).get(id, block) }
    }
  }

  _ = @files.swap_remove(file)
}

// Returns the runs whose values pass a test. It has no entry for a file that has none of those.
pub fn FileRuns.filter(self, is_kept: pure fn(V) -> Bool) -> FileRuns<V> {
  claim every file: FileId {
    every block: Int {
      result.get(file, block)
        == if @get(file, block) is some(value) and is_kept(value) { some(value) } else { none }
    }
  }

  var kept = FileRuns<V>.new()
  for file, runs in @files {
    invariant every id: FileId {
      every block: Int {
        kept.get(id, block)
          == if not _rest.has(id) and @get(id, block) is some(value) and is_kept(value) {
            some(value)
          } else {
            none
          }
      }
    }

    filtered = runs.filter(is_kept)
    if not filtered.is_empty() { kept.files[file] = filtered }
  }

  kept
}
