// Makes the largest read that's allowed, which takes a GiB of memory.

import directio { Volume }
import directio/device { Device, Geometry }
import directio/sim_disk { SimDisk }

fn main() {
  var disk = SimDisk.new(Geometry { block_size: 512, block_count: 4000 }, '?', 1)
  with Device = edit disk {
    var volume = Volume.format()
    volume.create(1)
    _ = volume.write(1, (1 << 56) - 1, ['x'])
    _ = volume.wait()

    _ = volume.read(1, (1 << 56) - (1 << 30), 1 << 56)
    :bytes(bytes) = volume.wait()?.ending else panic("the read failed")
    if bytes.size != 1 << 30 { panic("the read gave {bytes.size} bytes") }
    if bytes.last() != 'x' { panic("the read doesn't end with the x") }
    if bytes.find_where(byte => byte != 0) != bytes.size - 1 { panic("the hole isn't all zeros") }
  }
}
