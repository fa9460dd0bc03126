// Uncached file reads and writes, on a device that finishes its commands in any order.

pub module
