// The numbers that name files and requests.

import directio { Outcome, Volume }
import directio/device { Device }
import ../test/calls { bytes_of, new_disk, sync_now }
import ./volumes { hello_volume }

with Device = new_disk()

test "max_files survives a mount, and a removal makes room at once" {
  var volume = Volume.format(max_files: 2)
  volume.create(1)
  volume.create(4_294_967_295)
  expect sync_now(edit volume) == :synced

  volume = Volume.mount()
  expect volume.create(3) fails :too_many_files
  expect volume.create(1) fails :file_exists
  volume.remove(1)
  volume.create(3)
  expect volume.files() == [3, 4_294_967_295]
}

test "each mount numbers the requests that it accepts from 0, and reports them as they end" {
  _ = hello_volume()
  Device.crash()
  var volume = Volume.mount()
  expect volume.read(1, 0, 5) == 0
  expect volume.write(9, 0, ['x']) fails :no_such_file
  volume.reserve(1, 512, 512)
  volume.extend(1, 1024)
  expect volume.punch(1, 512, 512) == 1
  expect volume.wait() == Outcome { request: 1, ending: :written }
  expect volume.wait() == Outcome { request: 0, ending: bytes_of("hello") }
  expect volume.sync() == 2
}
