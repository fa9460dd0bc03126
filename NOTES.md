# Notes

## Open questions about the spec
- **Is a finished write durable?** The spec doesn't say. As with O_DIRECT, it isn't until a later `sync` finishes. Committing each write by itself would make it wait for the records of writes that it shares no block with.
- **What may a failed write leave behind?** Any of its own bytes, at the places that it aimed them at. It never moves the file's length, but what it left beyond the length may show once a later write moves the length past it.
- **Does a write wait for reads?** The spec holds back "requests that share a block", so reads take their turn on a block as writes do, even behind another read.

## Rules that must always hold
1. No read ever shows me bytes that a block's previous owner left there, even after a failed write or a crash. Where I wrote nothing, I read zeros.
2. Writes that overlap take effect in the order that I submitted them, in whatever order the device finishes them.
3. My write is never held back by a write that it shares no block with, not even by way of a third one.
4. A write never changes a byte outside its own range, even if it covers only part of a block.
5. A file's length moves only forward, and only to the end of a write that has wholly succeeded.
6. What finished before a successful sync is still there after a crash.
7. No block belongs to two files or gets lost, and extents that can be joined are joined.
