# Sectors in Spinning Order

A TCP server that feeds a floppy disk's contents to an old computer, in the order in which the
sectors will pass under the head.
