// A volume that was written before the log could record a hole or a shorter length.
//
// Over three syncs, file 1 got 200 of "a", 100 of "b" and a reservation of five blocks. File 2 got
// "gone", was removed, and was made again with "hi".

import directio { Volume }
import directio/device { Device }
import ../test/calls {
  bytes_of, new_disk, picture, punch_now, read_now, sync_now, truncate_now, zeros,
}

const image: [u8] = embed "old_volume.img"

with Device = new_disk(block_size: 128, block_count: 40)

test "an older volume mounts, and can give blocks back" {
  Device.start_write(0, 0, copy image)
  _ = Device.wait()
  var volume = Volume.mount()
  expect read_now(edit volume, 1, 0, 999) == bytes_of("a".repeat(200) + "b".repeat(100))
  expect read_now(edit volume, 2, 0, 999) == bytes_of("hi") and picture(volume, 1) == "wwwuu"

  expect punch_now(edit volume, 1, 0, 199) == :written
  expect truncate_now(edit volume, 1, 201) == :written and sync_now(edit volume) == :synced
  Device.crash()
  volume = Volume.mount()
  expect read_now(edit volume, 1, 0, 999) == bytes_of(zeros(199) + "ab")
    and picture(volume, 1) == ".w"
}

test "an older volume's files can be extended" {
  Device.start_write(0, 0, copy image)
  _ = Device.wait()
  var volume = Volume.mount()
  for file in volume.files() { volume.extend(file, 999) }
  expect sync_now(edit volume) == :synced

  Device.crash()
  volume = Volume.mount()
  expect read_now(edit volume, 1, 299, 9999) == bytes_of("b" + zeros(699))
  expect read_now(edit volume, 2, 0, 9999) == bytes_of("hi" + zeros(997))
  expect picture(volume, 1) == "wwwuu"
}
