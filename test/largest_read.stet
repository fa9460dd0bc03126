// Makes the largest read that's allowed, which takes a GiB of memory.

import directio { Volume }
import directio/device { Device }
import ./calls { new_disk, read_now, write_now }

fn main() {
  var disk = new_disk()
  with Device = edit disk {
    var volume = Volume.format()
    volume.create(1)
    _ = write_now(edit volume, 1, (1 << 56) - 1, "x")

    :bytes(bytes) =
      read_now(edit volume, 1, (1 << 56) - (1 << 30), 1 << 56) else panic("the read failed")
    if bytes.size != 1 << 30 { panic("the read gave {bytes.size} bytes") }
    if bytes.last() != 'x' { panic("the read doesn't end with the x") }
    if bytes.find_where(byte => byte != 0) != bytes.size - 1 { panic("the hole isn't all zeros") }
  }
}
