// Imports every public module, so that directio.stet's claims about the whole library cover them.

import ./device
import ./directio
import ./sim_disk
