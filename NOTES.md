# Notes

## Rules that must always hold
1. No read ever shows me bytes that a block's previous owner left there, or shows my bytes in another file. That's so after a failed write, whenever the power fails, and however blocks are given back or taken again. Where I wrote nothing, I read zeros.
2. Bytes that a successful punch or truncate dropped never come back, however the file grows or takes its blocks again, nor after a crash once a later sync has succeeded.
3. Bytes that lay beyond a file's length after a crash never show, however a mount's commands fail, and whatever writes, syncs and crashes follow.
4. Writes that overlap take effect in the order that I submitted them, in whatever order the device finishes them.
5. My write is never held back by a request that it shares no block with, not even by way of another write or a punch. An extend holds back no request.
6. A write never changes a byte outside its own range, even if it covers only part of a block. An extend changes no byte that I wrote.
7. A file's length moves forward only to the end of a write that has wholly succeeded, or to the length that I gave an extend that succeeded. It moves back only by a truncate that has succeeded.
8. What had ended when I asked for a sync survives a crash, if that sync succeeded. A mount that succeeds gives me all of it and leaves it as safe from the next crash, whichever commands failed or log blocks couldn't be read.
9. No block belongs to two files or gets lost, and I can use every block that `free_blocks()` counts. A write or a reservation is refused with `no_space` only if its blocks don't fit.
10. Extents that can be joined are joined. However long my recorders run, if they submit their appends in order and no file is sparse, their extent lists stay within README.md's limit.
11. Trouble with one file's data blocks never keeps me from my other files.
12. A read-only mount never changes the device.

## Other rules
- Reads take their turn on a block as writes do. So a write waits for an earlier read of its blocks, and so does another read.
- A request is in progress until it ends, whether or not its outcome has been collected. A punch or a truncate that needs no command and waits for nothing ends within its own call.
- Request numbers start at 0 for each mount, and outcomes come in the order that requests end.
- An empty write or punch succeeds, and doesn't move the length. An empty range touches no block, so it's never refused with `file_busy`.
- The blocks that a failed write reserved stay with its file, and so do those that a mount finds beyond a file's length. A punch or a truncate gives them back like any others.
- A sync that fails loses nothing.
