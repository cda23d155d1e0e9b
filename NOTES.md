# Notes

## Open questions
- May the server time a zone a second time? If the speed changes within the timed revolution, a
  sector's length is misjudged for the whole zone, and no later report shows that. README.md gives the
  cost. A second `SPIN` would mend it, but callers don't expect one, so none is sent.

## Rules that must always hold
1. My computer is never sent more sectors than it said it can hold.
2. Each sector gets just its own bytes from the image, at its own zone's size, whatever order the
   sectors are sent in. On a finished disk, every byte of the image has gone to exactly one sector.
   A blank sector counts as having had its bytes from the formatter. Every other one is written.
3. Reordering never leaves a sector out or sends one twice.
4. The chosen order is never slower than numerical order, by the server's timing model at the time.
5. I'm told that a disk is done only if every sector read back correctly after its track was last
   written to.
6. A bad disk is given up on: no sector is written more than four times, or read more than twelve.
7. A sector whose write succeeded is never rewritten, or named as bad, for fewer than three missed
   reads in a row, unless it gave a wrong checksum.
8. No job is sent for a zone until it has been timed, and none is outstanding while it's being
   timed.
9. If I don't give `blank`, I get exactly the answers that I would if there were no such field.
10. A passing upset in my drive's speed, or a pause after a missed job, doesn't slow the rest of my
    disk or spoil its count. README.md says how large an upset can be followed.
11. No caller gets a file by a name with a hidden part, which is one that begins with a full stop.
12. Allowing for faults doesn't slow an ordinary disk. On a steady drive, with an exact clock and no
    faults or lag, it takes at most 2% more revolutions than it did before upsets were followed.

They all hold however many zones a disk has.

## Other rules
- A track is written and read back before the next is begun. No job of one pass is sent until the
  pass before it has been wholly reported, and each pass is planned from the estimates at its start.
- A blank sector is left out of its track's first writing, and the order is planned for the others
  alone. A track with no others is still read back, since `DONE` vouches for every sector. It's timed
  first if it begins a zone.
- The formatter's writing counts as a blank sector's first, and as having succeeded. So the sector
  gets its three reads, and if it's bad it's rewritten up to three times, even on an all-blank track.
- `blank` is read as the other numbers on `DISK` are, so it may have a sign or leading zeros.
- Once the reading of a whole track has been reported, the sectors that were missed are read again,
  and those that are missed again get a third and last read. Each round is a pass of its own. The
  right checksum on any of these reads will do.
- A sector is rewritten if it's missed all three times, if its checksum is wrong, or if its write
  failed in this attempt, even though it then read back well. In the last two cases it isn't read
  again first. After any rewrite the whole track is read back, and earlier reads count for nothing.
- All of an attempt's rereading comes before any rewriting, and before giving up. It uses up no
  attempt, and each attempt has its own three reads.
- If a track is still bad after three rewrites, the session ends there, and later tracks are left
  as they were. `rewrites` counts sectors.
- `rereads` counts the second and third reads on the whole disk. It ends the closing line and the
  server's own line about the disk, and is left off both if there were none.
- Each `ZONE` line is checked as it arrives, its fields first and then its place. A `cylinder` or
  `head` that isn't a 64-bit whole number is `invalid`. Any other that's off the disk, even a
  negative one, is `zone out of place`. The image and the 4 MiB limit are checked after the last
  `ZONE` line.
- A zone is timed once the track before it has been accepted, so after a bad track no later zone is.
  It's timed even if it's just like the zone before.
- Each zone is planned as a disk of its own would be. Nothing that was measured in an earlier zone
  is used, since the delays depend on the sectors' size and the drive's speed.
- There's no sign-in, since the server is for the museum's own network. A caller can change no file.
- Numerical order is used unless another is strictly faster.
- A job is planned to arrive 1% of a revolution early.
- A delay that hasn't been measured yet counts as 0, so each zone's first tracks may be slower.
- Three narrow misses in a track's worth of writes are taken to show that the controller needs more
  time than it reports before a write, and later writes allow for that. They may only have been
  retries, so after two tracks' worth without them, the allowance is left off. If a sector is missed
  then, the next try is much further off. Reads are judged in the same way, and separately. Second
  and third reads play no part in this, and nor does a pass that changes the estimated speed by over
  1%.
- A drive may pause after a missed job, before or after it reports it. No plan allows for that. The
  next job, and the one that gets the missed job's buffer, are left out when delays are measured.
- A caller doesn't have to take in jobs while its drive is working. The server notices, and plans
  for that.
- `revolutions` runs from the start of the first timed revolution to the end of the last job, waits
  and rereading included. It's worked out from each zone's estimated speed, which counts until the
  next zone's timed revolution starts, and is rounded up once.
- The drive's speed is checked after each pass, from the times between its jobs, on blank tracks too.
  Very short passes are taken together. A pass in which the speed changes is counted at one speed, so
  `revolutions` may be off by a part of that pass. Blank tracks of just one sector are taken to be
  lined up with each other, and are miscounted if they aren't.
- A job that waited in a buffer for over 71 minutes, the range of the caller's clock, is taken to
  have arrived later than it did. That can slow the next passes, or end the session with `ERROR`.
  It only happens to a computer that takes over a minute for a job.
- A revolution has to take from 10 ms to 10 s, in every zone. A further zone's timed revolution can't
  begin before the last job finished.
- A line over 1024 bytes, a line that makes no sense or five minutes of silence ends the session with
  `ERROR`, as does a shutdown. A session can't be resumed, so the disk has to be written again.
- A caller that takes none of what it's sent for five minutes is cut off. It gets no `ERROR` then,
  or at a shutdown that comes partway through a job, since it would take that for a sector's bytes.
- An image may be in a subfolder, but not reached by `..` or by a link that leaves the folder. It's
  read once, when the session begins.
- A name with a hidden part gets `no such image` even if the disk is too large. Only the name that the
  caller gives counts, so a link with an ordinary name may lead to a hidden file in the folder.
- The server exits with 2 if it can't list the folder of images when it starts.
