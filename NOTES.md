# Notes

## Open questions
None.

## Rules that must always hold
1. My computer is never sent more sectors than it said it can hold.
2. Each sector gets its own bytes from the image, whatever order the sectors are sent in.
3. Reordering never leaves a sector out or sends one twice.
4. The chosen order is never slower than numerical order, by the server's timing model at the time.
5. I'm told that a disk is done only if every sector read back correctly after its track was last
   written to.
6. A bad disk is given up on: no sector is written more than four times, or read more than twelve.
7. A sector whose write succeeded is never rewritten, or named as bad, for fewer than three missed
   reads in a row, unless it gave a wrong checksum.

## Other rules
- A track is written and read back before the next is begun. No job of one pass is sent until the
  pass before it has been wholly reported, and each pass is planned from the estimates at its start.
- Once the reading of a whole track has been reported, the sectors that were missed are read again,
  and those that are missed again get a third and last read. Each round is a pass of its own. The
  right checksum on any of these reads will do.
- A sector is rewritten if it's missed all three times, if its checksum is wrong, or if its write
  failed in this attempt, even though it then read back well. In the last two cases it isn't read
  again first. After any rewrite the whole track is read back, and earlier reads count for nothing.
- All of an attempt's rereading comes before any rewriting, and before giving up. It uses up no
  attempt, and each attempt has its own three reads.
- If a track is still bad after three rewrites, the session ends there, and later tracks are left
  as they were. `rewrites` counts sectors.
- `rereads` counts the second and third reads on the whole disk. It ends the closing line and the
  server's own line about the disk, and is left off both if there were none.
- Every track has to have as many sectors, all of one size. So a disk with more on its outer tracks,
  such as the Commodore 1541's, can't be written.
- There's no sign-in, since the server is for the museum's own network. A caller can change no file.
- Numerical order is used unless another is strictly faster.
- A job is planned to arrive 1% of a revolution early. A computer that can only just keep up may
  lose by such margins: one simulated disk took 640 revolutions, where numerical order took 401.
- A delay that hasn't been measured yet counts as 0, so the first tracks may be slower.
- Three narrow misses in one pass are taken to show that the controller needs more time than it
  reports, and later passes allow for that. They may only have been retries, so a track is soon
  tried without the allowance. If a sector is missed then, the next try is much further off.
  Second and third reads play no part in this.
- A caller doesn't have to take in jobs while its drive is working. The server notices, and plans
  for that.
- `revolutions` runs from the start of the timed revolution to the end of the last job, waits and
  rereading included. It's worked out from the estimated speed, and rounded up.
- A job that waited in a buffer for over 71 minutes, the range of the caller's clock, is taken to
  have arrived later than it did. That can slow the next passes, or end the session with `ERROR`.
  It only happens to a computer that takes over a minute for a job.
- A revolution has to take from 10 ms to 10 s.
- A line over 1024 bytes, a line that makes no sense or five minutes of silence ends the session with
  `ERROR`, as does a shutdown. A session can't be resumed, so the disk has to be written again.
- A caller that takes none of what it's sent for five minutes is cut off. It gets no `ERROR` then,
  or at a shutdown that comes partway through a job, since it would take that for a sector's bytes.
- An image may be in a subfolder, but not reached by `..` or by a link that leaves the folder. It's
  read once, when the session begins.
- The server exits with 2 if it can't list the folder of images when it starts.
