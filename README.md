# directio
Uncached file reads and writes, on a device that finishes its commands in any order. SPEC.md describes it, and NOTES.md lists its rules.
