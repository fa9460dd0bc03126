# Notes

## Open questions about the spec
- **Must old contents stay hidden if the device damages what it has flushed?** They don't today. A mount takes a damaged block of the log for its end, and silently drops the later commits. One flipped bit can bring back a removed file, which then shows the bytes of the file that was given its blocks. Catching that needs a change to the log's format.
- **How few are "a few" extents?** The tests allow 32 for a file. Files that have stopped growing can leave gaps that give a later one hundreds, and the volume isn't told when a file is finished.
- **Is a finished write durable?** The spec doesn't say. As with O_DIRECT, it isn't until a later `sync` finishes. Committing each write by itself would make it wait for the records of writes that it shares no block with.
- **What may a failed write leave behind?** Any of its own bytes, at the places that it aimed them at. It never moves the file's length, but what it left beyond the length may show once a later write moves the length past it.
- **Does a write wait for reads?** The spec holds back "requests that share a block", so reads take their turn on a block as writes do, even behind another read.
- **Does a read see an append that's still in flight?** No. It stops at the length that the file has when it's submitted. Within that length, it sees every write that was submitted before it.

## Rules that must always hold
1. No read ever shows me bytes that a block's previous owner left there, even after a failed write or a crash. Where I wrote nothing, I read zeros.
2. Writes that overlap take effect in the order that I submitted them, in whatever order the device finishes them.
3. My write is never held back by a write that it shares no block with, not even by way of a third one.
4. A write never changes a byte outside its own range, even if it covers only part of a block.
5. A file's length moves only forward, and only to the end of a write that has wholly succeeded.
6. What had finished when I asked for a sync is still there after a crash, if that sync succeeded.
7. No block belongs to two files or gets lost, and extents that can be joined are joined.
8. A mount that succeeds after failed commands leaves all that I had synced as safe from the next crash as one that met no failure.
9. Trouble with one file's data blocks never keeps me from my other files.
10. Bytes that lay beyond a file's length after a crash never show, however a mount's commands fail, and whatever writes, syncs and crashes follow.

## Other rules
- A call that's refused changes nothing. A write that needs more blocks than are free is refused whole.
- The blocks that a failed write reserved stay with its file, and so do those that a mount finds beyond a file's length.
- An empty write succeeds, and doesn't move the length. Nor does reserving.
- A crash may keep any part of an unsynced write within the recovered length, and none beyond it.
- A file with a request in progress can't be removed. A removed file's blocks are free only after a later sync succeeds.
- The volume keeps no list of bad blocks. A damaged file's blocks are reused like any others once it's removed.
- A sync that fails loses nothing, and can be tried again.
- A file ends by 2^56 bytes. Blocks have at least 64 bytes, and a volume holds the `max_files` that it was formatted with, 1024 by default.
- Mounting writes to the device. A device whose size has changed since it was formatted isn't mounted.
- A device that answers a read with the wrong number of bytes causes a panic. Its bytes are never used.
- Request numbers start at 0 for each mount, and outcomes come in the order that requests end.
