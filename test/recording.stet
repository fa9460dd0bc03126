// Runs recorders for the scripts beside it: files that are appended to, and punched from the front.

import directio { FileId, Volume }
import directio/device { Device, Geometry }
import directio/sim_disk { SimDisk }
import ./calls { new_disk, punch_now, read_now, sync_now }

// README.md's limit on a recorder's extents.
pub const limit = 100

// From its first round on, a recorder gets one append in each round. Its first `header_size` bytes
// are never punched.
pub data Recorder {
  file: FileId,
  append_size: Int,
  kept_rounds: Int,
  first_round: Int = 0,
  header_size: Int = 0,
}

// A mount follows a trim and a crash, and there's none if `mount_every` is none.
pub data Plan { recorders: List<Recorder>, trim_every: Int, mount_every: Int? = none }

pub unique type Recording { disk: SimDisk, pub volume: Volume, round: Int = 0 }

pub fn Recording.new(geometry: Geometry) -> Recording {
  var disk = new_disk(geometry.block_size, geometry.block_count)
  volume = with Device = edit disk { Volume.format() }
  Recording { disk, volume }
}

// Runs more rounds, and returns the most extents that a recorder had after a trim.
pub fn Recording.run(edit self, plan: Plan, rounds: Int) -> Int {
  var most = 0
  for _ in 0..rounds {
    for recorder in plan.recorders {
      count = @round - recorder.first_round
      if count == 0 { @volume.create(recorder.file) }
      if count >= 0 {
        @write(recorder.file, count * recorder.append_size, recorder.packet(count))
      }
    }

    @round += 1
    if @round % plan.trim_every != 0 { continue }
    for recorder in plan.recorders {
      if @round <= recorder.first_round { continue }
      end = max(recorder.header_size, @first_kept(recorder) * recorder.append_size)
      @punch(recorder.file, recorder.header_size, end - recorder.header_size)
      most = max(most, @volume.extents(recorder.file).size)
    }

    @sync()
    if plan.mount_every is some(period) and @round % period == 0 {
      @disk.crash()
      @volume = with Device = edit @disk { Volume.mount() }
    }
  }

  most
}

// Whether each append that a recorder keeps reads as it was written.
pub fn Recording.plays_back(edit self, recorder: Recorder) -> Bool {
  first = @first_kept(recorder)
  with Device = edit @disk {
    for count in first..@round - recorder.first_round {
      size = recorder.append_size
      if read_now(edit @volume, recorder.file, count * size, size)
          != :bytes(recorder.packet(count)) {
        return false
      }
    }
  }

  true
}

pub fn Recording.write(edit self, file: FileId, offset: Int, take bytes: List<u8>) {
  with Device = edit @disk {
    _ = @volume.write(file, offset, bytes)
    if @volume.wait()?.ending != :written { panic("a write failed") }
  }
}

pub fn Recording.punch(edit self, file: FileId, offset: Int, size: Int) {
  with Device = edit @disk {
    if punch_now(edit @volume, file, offset, size) != :written { panic("a punch failed") }
  }
}

pub fn Recording.sync(edit self) {
  with Device = edit @disk {
    if sync_now(edit @volume) != :synced { panic("a sync failed") }
  }
}

// How many of a recorder's appends a trim would drop by now.
fn Recording.first_kept(self, recorder: Recorder) -> Int {
  max(0, @round - recorder.first_round - recorder.kept_rounds)
}

fn Recorder.packet(self, count: Int) -> List<u8> {
  List.filled(@append_size, u8(1 + (16 * count + Int(@file)) % 251))
}
