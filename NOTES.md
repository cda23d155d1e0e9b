# Notes

## Open questions
- SPEC.md names no protocol, computer or image format. So the protocol is this project's own, and an
  image is a plain dump of equal sectors, with as many on every track. Disks with more sectors on
  their outer tracks, such as the Commodore 1541's, can't be described.
- SPEC.md doesn't say who formats the disk. The caller does, before it calls.
- SPEC.md doesn't say who may call. Anyone who can reach the port can read any file in the folder of
  images, and can change none.
- Should a sector that fails to read be read again before it's rewritten? Today each failure uses up
  one of its track's four attempts. With 2 reads in 100 failing at random, 13 of 20 simulated
  1.44 MB disks were given up on, and with 1 in 100 none was.
- Are the model's safety margins worth their cost? A job is planned to arrive 1% of a revolution
  early. A computer that could only just keep up is then sent every other sector, so a simulated
  720 KB disk with one buffer took 640 revolutions, where numerical order took 401.
- Does any computer take over a minute for each job, and have 64 or so buffers? If so, the limit of
  71 minutes below matters, and the protocol needs a longer clock.

## Rules that must always hold
1. My computer is never sent more sectors than it said it can hold.
2. Each sector gets its own bytes from the image, whatever order the sectors are sent in.
3. Reordering never leaves a sector out or sends one twice.
4. The chosen order is never slower than numerical order, by the server's timing model at the time.
5. I'm told that a disk is done only if every sector read back correctly after its track was last
   written to.
6. A bad disk is given up on, and not rewritten for ever.

## Other rules
- A track is written and read back before the next is begun. No job of one pass is sent until the
  pass before it has been wholly reported, and each pass is planned from the estimates at its start.
- A sector is rewritten if its checksum is wrong, if it couldn't be read, or if its write failed,
  even though it then read back well. After any rewrite, the whole track is read back again.
- If a track is still bad after three rewrites, the session ends there, and later tracks are left
  as they were. `rewrites` counts sectors.
- Numerical order is used unless another is strictly faster.
- A delay that hasn't been measured yet counts as 0, so the first tracks may be slower.
- Three narrow misses in one pass are taken to show that the controller needs more time than it
  reports, and later passes allow for that. They may only have been retries, so a track is soon
  tried without the allowance. If a sector is missed then, the next try is much further off.
- A caller doesn't have to take in jobs while its drive is working. The server notices, and plans
  for that.
- `revolutions` runs from the start of the timed revolution to the end of the last job, waits
  included. It's worked out from the estimated speed, and rounded up.
- A job that waited in a buffer for over 71 minutes, the range of the caller's clock, is taken to
  have arrived later than it did. That can slow the next passes, or end the session with `ERROR`.
- A revolution has to take from 10 ms to 10 s.
- A line over 1024 bytes, a line that makes no sense or five minutes of silence ends the session with
  `ERROR`, as does a shutdown. A session can't be resumed, so the disk has to be written again.
- A caller that takes none of what it's sent for five minutes is cut off. It gets no `ERROR` then,
  or at a shutdown that comes partway through a job, since it would take that for a sector's bytes.
- An image may be in a subfolder, but not reached by `..` or by a link that leaves the folder. It's
  read once, when the session begins.
- The server exits with 2 if it can't list the folder of images when it starts.
