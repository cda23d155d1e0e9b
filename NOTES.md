# Notes

## Open questions
- SPEC.md names no protocol, computer or image format. So the protocol is this project's own, and an
  image is a plain dump of equal sectors, with as many on every track. Disks with more sectors on
  their outer tracks, such as the Commodore 1541's, can't be described.
- SPEC.md doesn't say who formats the disk. The caller does, before it calls.
- SPEC.md doesn't say who may call. Anyone who can reach the port can read any file in the folder of
  images, and can change none.

## Rules that must always hold
1. My computer is never sent more sectors than it said it can hold.
2. Each sector gets its own bytes from the image, whatever order the sectors are sent in.
3. Reordering never leaves a sector out or sends one twice.
4. The chosen order is never slower than numerical order, by the server's timing model at the time.
5. I'm told that a disk is done only if every sector read back correctly after its track was last
   written to.
6. A bad disk is given up on, and not rewritten for ever.
