# Notes

## Rules that must always hold
These hold however many zones a disk has.

1. My computer is never sent more sectors than it said it can hold.
2. The order of sending changes nothing else. No sector is left out or sent twice for it, and each
   gets just its own bytes from the image, at its own zone's size. On a finished disk, every byte of
   the image has gone to exactly one sector, and only a blank one may have had it from the formatter.
3. The chosen order is never slower than numerical order, by the server's timing model at the time.
4. I'm told that a disk is done only if every sector read back correctly after its track was last
   written to.
5. A bad disk is given up on: no sector is written more than four times, or read more than twelve.
6. A sector whose write succeeded is never rewritten, or named as bad, for fewer than three missed
   reads in a row, unless it gave a wrong checksum.
7. No job is sent for a zone until it has been timed, and none is outstanding while it's being timed.
8. A passing upset in my drive's speed, or a pause after a missed job, doesn't slow the rest of my
   disk or spoil its count. README.md says how large an upset can be followed.
9. No caller gets a file by a name with a hidden part, which is one that begins with a full stop.

## Other rules
README.md says what a pass and an attempt are.

### Requests and images
- A number on a `DISK` or `ZONE` line may have a sign or leading zeros.
- Each `ZONE` line is checked as it arrives, its fields first and then its place. A `cylinder` or
  `head` that isn't a 64-bit whole number is `invalid`. Any other that's off the disk, even a
  negative one, is `zone out of place`. After the last line, a hidden name is refused first, then a
  disk over 4 MiB, and only then is the image looked for.
- An image may be in a subfolder, but not reached by `..` or by a link that leaves the folder. Only
  the name that the caller gives counts as hidden, so a link with an ordinary name may lead to a
  hidden file in the folder.
- An image is read once, when the session begins. A caller can change no file.
- The server exits with 2 if it can't list the folder of images when it starts.

### Rereading and rewriting
- No job of one pass is sent until the pass before it has been wholly reported.
- All of an attempt's rereading comes before any rewriting, and before giving up. After a rewrite the
  whole track is read back, with three reads again for each sector, and earlier reads count for nothing.
- The formatter's writing counts as a blank sector's first, and as having succeeded. So the sector
  gets its three reads and its three rewrites, even on an all-blank track.
- Giving up on a track ends the session, so later tracks are left as they were, and no later zone is
  timed.

### Planning
- Each pass is planned from the estimates at its start, for just the sectors that are in it. Numerical
  order is used unless another is strictly faster. A job is planned to arrive 1% of a revolution early.
- Each zone is timed just once, even if it's all blank or just like the zone before, and is planned as
  a disk of its own would be. A delay that hasn't been measured in the zone counts as 0, so its first
  tracks may be slower.
- The drive's speed is checked after each pass, from the times between its jobs. Very short passes are
  taken together.
- Three narrow misses in a track's worth of writes are taken to show that the controller needs more
  time than it reports before a write, and later writes allow for that. They may only have been
  retries, so after two tracks' worth without them, the allowance is left off. If a sector is missed
  then, the next try is much further off. Reads are judged in the same way, and separately. Second
  and third reads play no part in this, and nor does a pass that changes the estimated speed by over
  1%.
- A drive may pause after a missed job, before or after it reports it. No plan allows for that. The
  next job, and the one that gets the missed job's buffer, are left out when delays are measured.
- A caller doesn't have to take in jobs while its drive is working. The server notices, and plans
  for that.

### Counts
- `revolutions` runs from the start of the first timed revolution to the end of the last job, waits
  and rereading included. Each pass is counted at one estimated speed, a zone's speed counts until the
  next zone's timed revolution starts, and the total is rounded up once. Blank tracks of just one
  sector are taken to be lined up with each other, and are miscounted if they aren't.
- `rewrites` and `rereads` count sectors, over the whole disk. The server logs the closing line's
  counts, and leaves out `rereads` there too if there were none.

### Times and endings
- A revolution has to take from 10 ms to 10 s, in every zone.
- A job that waited in a buffer for over 71 minutes, the range of the caller's clock, is taken to
  have arrived later than it did. That can slow the next passes, or end the session with `ERROR`.
  It only happens to a computer that takes over a minute for a job.
- A line over 1024 bytes, a line that makes no sense or five minutes of silence ends the session with
  `ERROR`, as does a shutdown. A session can't be resumed, so the disk has to be written again.
- A caller that takes none of what it's sent for five minutes is cut off. It gets no `ERROR` then,
  or at a shutdown that comes partway through a job, since it would take that for a sector's bytes.
