# Sectors in Spinning Order

A TCP server that feeds a floppy disk's contents to an old computer that can hold only a few sectors
at once. From the caller's timing reports it estimates the disk's rotation, the head's movement and
the link's delay, and sends each track's sectors so that they arrive just ahead of the head. It has
each track read back, reads a missed sector up to twice more, rewrites what's still wrong, and
reports the revolutions used. A disk may have zones that differ in their sectors and their speed, as
a Commodore 1541's or a Macintosh's does. Sectors that hold only the formatter's byte can be left
unsent.

On a simulated 300 rpm drive with one buffer and a fast link, that's four times as fast as numerical
order. It hasn't been tried on real hardware.

## Running it

    stet build
    mkdir -p images && printf 'one two six ' > images/tiny.img
    tmp/main --listen 127.0.0.1:9000 --images images

An image is a plain dump of a disk's sectors, by cylinder, then head, then sector number, in which each
track takes just the bytes of its own sectors. There's no sign-in, so anyone who can reach the port
can read every file in the folder, apart from hidden ones. Keep it on the museum's own network.

One connection writes one disk, which the caller has already formatted. Here's one of three 4-byte
sectors. To play the caller, send the lines marked `>`.

    > DISK cylinders=1 heads=1 size=4 sectors=1,2,3 buffers=2 image=tiny.img
      SPIN
    > SPUN 0 60000 190000 200000
      WRITE 0 0 2
      two WRITE 0 0 3
      six
    > WROTE 0 0 2 201000 202000 325000
      WRITE 0 0 1
      one
    > WROTE 0 0 3 202000 326000 390000
    > WROTE 0 0 1 326000 391000 460000
      VERIFY 0 0 2
      VERIFY 0 0 3
    > READ 0 0 2 461000 462000 525000 4dacc1a2
      VERIFY 0 0 1
    > READ 0 0 3 462000 526000 590000 c340f3f7
    > READ 0 0 1 526000 591000 660000 23ac6149
      DONE revolutions=4 rewrites=0

## The protocol

Lines end in LF, and the caller's may end in CR LF. Numbers are decimal, apart from checksums. A time
is a reading of the caller's own clock, in microseconds, as an unsigned 32-bit number that may wrap.
A clock that ticks once a millisecond will do, though it can cost time, as Limits shows.

**The caller describes its disk** with `DISK` and these fields, in any order but with `image` last.

| Field | Meaning |
|-|-|
| `cylinders`, `heads` | 1 to 255, and 1 or 2 |
| `size` | A sector's bytes, 1 to 8192. The whole disk may have 4 MiB |
| `sectors` | The first track's sector numbers as they pass the head, such as `1,4,2,5,3`. Up to 64 numbers from 0 to 255, with none skipped |
| `skew`, `side_skew` | By how many places that list is rotated later on each further cylinder, and under head 1. 0 to 63, and 0 if left out |
| `zones` | 1 to 16, and 1 if left out. `size`, `sectors` and the skews describe the first |
| `blank` | The byte with which the formatter filled every sector of the disk, 0 to 255, as in `blank=229`. If it's left out, no sector is blank |
| `buffers` | How many sectors the caller can hold, 1 to 65,535 |
| `image` | The file's name, which takes the rest of the line. It has to be exactly the disk's size. If any part of the name begins with a full stop, as in `.git/config`, there's `no such image` |

A sector is blank if all of its bytes in the image are the `blank` byte. It's left out of its track's
first writing, and read back with the others. If it turns out wrong, it's written like any other bad
sector, which counts in `rewrites`. A track that's all blank has nothing to write, but it's still read
back. The image has to hold the blank sectors too. On a simulated 360K disk with seven sectors in nine
blank, one buffer and 9600 baud, `blank` cuts 2710 revolutions to 1001.

**A `ZONE` line follows at once for each further zone,** with these fields in any order. A zone runs
up to the next one's first track, and the last runs to the disk's end.

| Field | Meaning |
|-|-|
| `cylinder`, `head` | Its first track, which has to be on the disk and after the previous zone's. `head` is 0 if left out |
| `size`, `sectors` | As on `DISK`, for its first track. Nothing carries over from the zone before |
| `skew`, `side_skew` | As on `DISK`. The list is rotated later by `skew` × (cylinder − first cylinder) + `side_skew` × (head − first head), or earlier if that's negative |

Here's a Commodore 1541 disk, whose image has 174,848 bytes. Its track 1 is cylinder 0.

    DISK cylinders=35 heads=1 size=256 sectors=0,1,2,3,4,5,6,7,8,9,10,11,12,13,14,15,16,17,18,19,20 zones=4 buffers=2 image=games.d64
    ZONE cylinder=17 size=256 sectors=0,1,2,3,4,5,6,7,8,9,10,11,12,13,14,15,16,17,18
    ZONE cylinder=24 size=256 sectors=0,1,2,3,4,5,6,7,8,9,10,11,12,13,14,15,16,17
    ZONE cylinder=30 size=256 sectors=0,1,2,3,4,5,6,7,8,9,10,11,12,13,14,15,16

Every line, and then the image, is checked before the server asks for anything.

**The server says `SPIN`.** The caller watches one revolution of cylinder 0, head 0, and answers
`SPUN` with four times: when the first sector in its list began, when that ended, when the last one
ended, and when the first began again.

Each further zone is timed once the track before it has been accepted. The server names its first
track, as in `SPIN 17 0`. The caller moves there, watches one revolution and answers `SPUN`, on the
same clock.

**The server sends jobs.** The caller does them in order, moving the head as needed, and reports
each. A job holds one buffer until it's reported.

| Job | Report |
|-|-|
| `WRITE cylinder head sector`, and then just the sector's bytes | `WROTE cylinder head sector arrived ready finished` |
| `VERIFY cylinder head sector` | `READ cylinder head sector arrived ready finished checksum` |
| Either, if the drive failed | `MISSED cylinder head sector arrived ready finished` |

`arrived` is when the job's last byte came, `ready` is when the head was in place and began looking
for the sector, and `finished` is when the sector's end passed, or the drive gave up. The checksum is
the CRC-32 of the bytes that were read, as in zip, in hexadecimal.

**The server ends** with one of these lines, and closes the connection.

    DONE revolutions=93 rewrites=0
    FAILED revolutions=51 rewrites=6 cylinder=9 head=1 sectors=2,5
    ERROR no such image

If any sectors had to be read a second or third time, a `DONE` or `FAILED` line ends with the number
of those reads, as in `DONE revolutions=98 rewrites=0 rereads=3`.

## Limits

The figures are from a simulated 300 rpm drive, with a 25 ms step, 0.5 ms to get ready for a job, two
buffers, and a link of 10 µs a byte and 1 ms each way. If nothing goes wrong, a 1.44 MB disk takes it
349 revolutions.

- **A change of speed is followed if a revolution is up to 20% longer or shorter than usual,** on a
  link of 2400 baud or more, or up to 10% at 1200 baud. That goes for a slow start or a later spell,
  in any zone, and on blank tracks too. The passes in which the speed changes may be slower, and may
  put `revolutions` out by about a track's share. After a larger change, the rest of the zone may be
  slow and miscounted. A controller that lags, or a millisecond clock, may be allowed for a little
  differently afterwards, which made 1 or 2 such computers in 100 over 10% slower.
- **The timed revolution may be at the wrong speed, but it has to be even,** since it's all that shows
  how long a sector is. A motor that went from 14% slow to full speed within it took 660 revolutions
  for the 1.44 MB disk. From 12% slow, it took 349.
- **The safety margins can cost 65%** on a computer that only just keeps up. With 1.1 ms to get ready
  for a job, the 1.44 MB disk takes 660 revolutions, where numerical order takes 401.
- **Retries that are taken for a lag can cost 55%.** If every read on that disk's first and fourth
  tracks needs one retry, it takes 677 revolutions, where numerical order takes 437. If they're its
  first and third, it takes 389.
- **A millisecond clock can cost 50%.** A blank 1.44 MB disk, with one buffer, a 6 ms step and 3.4 ms
  each way on the link, takes 480 revolutions by such a clock, and 321 by an exact one. Of 2000 varied
  computers, 49 lost over 10% to it.

Those costs are among the worst that were found, and aren't bounds.

## What's proved, and what's only tested

A *pass* is one run of writes, or of reads, on one track. An *attempt* at a track is a pass of writes,
if there's anything to write, and then up to three passes of reads.

**Proved of what a caller is sent,** whatever it says, however many zones its disk has and however its
drive fails (src/talk.stet):
- It never has more jobs outstanding than the `buffers` on its `DISK` line.
- Each `WRITE` carries just its own sector's bytes from the image, whatever the order. Every byte of
  the image belongs to exactly one sector.
- Every sector that isn't blank is written before `DONE`. A sector only counts as blank if the `DISK`
  line gives `blank`, and all of the sector's bytes are that one.
- `DONE` is only sent once every sector, blank or not, has read back with the right checksum since its
  track was last written to. No job follows it. Reads and writes are never outstanding together.
- Each pass goes out in its planned order, with no job dropped or repeated. By the server's timing
  model, numerical order wouldn't have made that pass faster.
- No sector is written more than four times, or read more than twelve.
- Each job is for the zone that was last timed. A zone is only timed once the image has been read, no
  job is outstanding, and all of the tracks before it have read back correctly.
- The server only waits for a report when one is owed, and sends nothing but `SPIN`, jobs and closing
  lines.
- The only file that's read for it is the one that its `DISK` line names, and only if no part of that
  name is hidden.

**Proved of each step that decides what comes next** (src/session.stet):
- Tracks are taken in turn, with none skipped. A track's first writing has just the sectors that
  aren't blank, once each. Each attempt's first reading has every sector once.
- A report is accepted only for the oldest job. It has to be of that job's kind, and can't have the
  job arrive before it could have been sent. This step refuses no other report.
- Just the sectors that a reading missed are read again, up to twice more, unless their writes failed.
- A sector is then bad if none of that attempt's reads gave the right checksum, or its write failed.
  Just the bad sectors are rewritten, and a track with none is accepted. A disk is only given up on
  after a track's fourth attempt.
- One or two missed reads are never enough to make a sector bad.

**Where the proofs stop:**
- The second list is proved a step at a time. That a whole session follows it, so that a sound disk
  ends in `DONE` and not in `FAILED` or `ERROR`, is only tested.
- Nothing is proved about real speed. The rule about order holds however wrong the timing model is,
  and a server that always used numerical order would meet it. A real disk can take longer than in
  numerical order, as Limits shows.
- They take the caller's word for what's on its disk, and a wrong sector with the right CRC-32 passes.
  They don't cover the network library.
- Only some fields are proved to be read as the caller gave them: `buffers`, `cylinders`, `heads`,
  `size` and `image` on `DISK`, `cylinder` and `size` on `ZONE`, and a report's kind, address and
  checksum. Reading the others, such as `sectors` and the times, is only tested. So is that `blank` is
  never ignored, and that valid lines are accepted. NOTES.md gives a case where true times aren't.
- They don't rule out a panic, which would end only that caller's connection.

**Only tested,** mostly against a simulated computer and drive (test/support/machine.stet):
- The estimates, the timing model that's built from them, and that spinning order saves real time.
  That includes computers that pause their link, lag behind their reports on writes or reads or both,
  retry, recalibrate after a miss, have a coarse clock or have a spell at the wrong speed. The figures
  under Limits for 1200 baud, for an uneven timed revolution and for shares of computers were measured
  once, and have no test.
- Where skew puts a sector, and that a zone takes about as few revolutions as a disk of its own.
- The time that `blank` saves, and that a blank sector is written no more than three times.
- The counts and sectors on the closing line, and the counts in the log. `revolutions` is an estimate,
  and may be far off after a change of speed that's too large to follow.
- That whole sessions follow the rules. A referee (test/support/referee.stet) works out which jobs,
  `SPIN` lines and closing line were due, while the drive misses jobs, misreads sectors and damages
  their neighbors, with one job outstanding or many, and with blank sectors that were formatted badly.
- That an image's name can't lead out of the folder, the wording of the `ERROR` for a hidden name, the
  time limits, and shutting down.
- That callers don't disturb each other, and that no caller's input makes a session panic.

**Checked at run time:** each report has to be for the oldest job, with times that could be true.
A zone's timed revolution can't have begun before the last job finished.
