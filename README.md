# Sectors in Spinning Order

This server helps museum volunteers to write replacement floppy disks on old computers. Such a
computer can hold only a few sectors at once, so it fetches them over a network link as it goes. If a
sector arrives just after its place on the disk has spun past, the computer has to wait for a whole
revolution.

The server learns the timing of the drive and the link from the computer's reports, and sends each
track's sectors in an order that has them arrive just ahead of the head. It then has the track read
back, writes any bad sectors again, and ends by saying how many revolutions the disk took.

On a simulated 300 rpm drive with room for one sector and a fast link, that's four times as fast as
sending the sectors in numerical order. It hasn't been tried on real hardware.

## Running it

The server hands out *images* from a folder. An image is a file that holds a disk's contents. These
commands, run in the project's folder, build the server, make an image of 12 bytes, and start it.

```sh
stet build
mkdir -p tmp/images
printf 'one two six ' > tmp/images/tiny.img
tmp/main --listen 127.0.0.1:9000 --images tmp/images
```

It prints `listening on 127.0.0.1:9000`, and runs until you press Ctrl-C.

The old computer is called the *caller*. It opens a TCP connection to that address, and one connection
writes one disk, which has to be formatted already. You can play the caller yourself. Paste this into
a second terminal. It connects, sends all that a caller would say while writing a disk of three 4-byte
sectors, and prints the server's answers.

```sh
bash -c 'exec 3<>/dev/tcp/127.0.0.1/9000; cat >&3; cat <&3' <<END
DISK cylinders=1 heads=1 size=4 sectors=1,2,3 buffers=2 image=tiny.img
SPUN 0 60000 190000 200000
WROTE 0 0 2 201000 202000 325000
WROTE 0 0 3 202000 326000 390000
WROTE 0 0 1 326000 391000 460000
READ 0 0 2 461000 462000 525000 4dacc1a2
READ 0 0 3 462000 526000 590000 c340f3f7
READ 0 0 1 526000 591000 660000 23ac6149
END
```

You'll see this:

```text
SPIN
WRITE 0 0 2
two WRITE 0 0 3
six WRITE 0 0 1
one VERIFY 0 0 2
VERIFY 0 0 3
VERIFY 0 0 1
DONE revolutions=4 rewrites=0
```

A real caller takes turns with the server:

1. It describes its disk with `DISK`. The server says `SPIN`, so the caller times one revolution and
   answers `SPUN`.
2. The server sends sectors 2 and 3, since sector 1 is already going past and the caller only has room
   for two. Each `WRITE` line is followed by the sector's bytes and nothing else, not even a line
   ending. That's why `two ` and the next `WRITE` are on one line.
3. The caller's first `WROTE` makes room for sector 1.
4. Once all three are written, the server asks for each to be read back with `VERIFY`. Every `READ`
   has the right checksum, so the disk is `DONE`.

To write real disks, put their images in the folder, and give `--listen` an address that the old
computers can reach. Each of them needs a program that speaks the protocol below, which this project
doesn't include. There's no sign-in, so anyone who can reach the port can read every file in the
folder, apart from hidden ones. Keep it on the museum's own network.

## The protocol

An image is a plain dump of a disk's sectors, by cylinder, then head, then sector number, in which each
track takes just the bytes of its own sectors. A disk may have *zones*, which are runs of tracks that
differ in their sectors and their speed, as a Commodore 1541's or a Macintosh's do.

Lines end in LF, and the caller's may end in CR LF. Numbers are decimal, apart from checksums. A time
is a reading of the caller's own clock, in microseconds, as an unsigned 32-bit number that may wrap.
A clock that ticks once a millisecond will do, though it can cost time, as Limits shows.

**The caller describes its disk** with `DISK` and these fields, in any order but with `image` last.

| Field | Meaning |
|-|-|
| `cylinders`, `heads` | 1 to 255, and 1 or 2 |
| `size` | A sector's bytes, 1 to 8192. The whole disk may have 4 MiB |
| `sectors` | The first track's sector numbers as they pass the head, such as `1,4,2,5,3`. Up to 64 numbers from 0 to 255, with none skipped |
| `skew`, `side_skew` | By how many places that list is rotated later on each further cylinder, and under head 1. 0 to 63, and 0 if left out |
| `zones` | 1 to 16, and 1 if left out. `size`, `sectors` and the skews describe the first |
| `blank` | The byte with which the formatter filled every sector of the disk, 0 to 255, as in `blank=229`. If it's left out, no sector is blank |
| `buffers` | How many sectors the caller can hold, 1 to 65,535 |
| `image` | The file's name, which takes the rest of the line. It has to be exactly the disk's size. If any part of the name begins with a full stop, as in `.git/config`, there's `no such image` |

A sector is blank if all of its bytes in the image are the `blank` byte. It's left out of its track's
first writing, and read back with the others. If it turns out wrong, it's written like any other bad
sector, which counts in `rewrites`. A track that's all blank has nothing to write, but it's still read
back. The image has to hold the blank sectors too. On a simulated 360K disk with seven sectors in nine
blank, one buffer and 9600 baud, `blank` cuts 2710 revolutions to 1001.

**A `ZONE` line follows at once for each further zone,** with these fields in any order. A zone runs
up to the next one's first track, and the last runs to the disk's end.

| Field | Meaning |
|-|-|
| `cylinder`, `head` | Its first track, which has to be on the disk and after the previous zone's. `head` is 0 if left out |
| `size`, `sectors` | As on `DISK`, for its first track. Nothing carries over from the zone before |
| `skew`, `side_skew` | As on `DISK`. The list is rotated later by `skew` × (cylinder − first cylinder) + `side_skew` × (head − first head), or earlier if that's negative |

Here's a Commodore 1541 disk, whose image has 174,848 bytes. Its track 1 is cylinder 0.

    DISK cylinders=35 heads=1 size=256 sectors=0,1,2,3,4,5,6,7,8,9,10,11,12,13,14,15,16,17,18,19,20 zones=4 buffers=2 image=games.d64
    ZONE cylinder=17 size=256 sectors=0,1,2,3,4,5,6,7,8,9,10,11,12,13,14,15,16,17,18
    ZONE cylinder=24 size=256 sectors=0,1,2,3,4,5,6,7,8,9,10,11,12,13,14,15,16,17
    ZONE cylinder=30 size=256 sectors=0,1,2,3,4,5,6,7,8,9,10,11,12,13,14,15,16

Every line, and then the image, is checked before the server asks for anything.

**The server says `SPIN`.** The caller watches one revolution of cylinder 0, head 0, and answers
`SPUN` with four times: when the first sector in its list began, when that ended, when the last one
ended, and when the first began again.

Each further zone is timed once the track before it has been accepted. The server names its first
track, as in `SPIN 17 0`. The caller moves there, watches one revolution and answers `SPUN`, on the
same clock.

**The server sends jobs.** The caller does them in order, moving the head as needed, and reports
each. A job holds one buffer until it's reported.

| Job | Report |
|-|-|
| `WRITE cylinder head sector`, and then just the sector's bytes | `WROTE cylinder head sector arrived ready finished` |
| `VERIFY cylinder head sector` | `READ cylinder head sector arrived ready finished checksum` |
| Either, if the drive failed | `MISSED cylinder head sector arrived ready finished` |

`arrived` is when the job's last byte came, `ready` is when the head was in place and began looking
for the sector, and `finished` is when the sector's end passed, or the drive gave up. The checksum is
the CRC-32 of the bytes that were read, as in zip, in hexadecimal.

**The tracks are taken in turn,** and each is finished before the next is begun. A *pass* is one run of
writes, or of reads, on one track. An *attempt* at a track is a pass of writes, if there's anything to
write, and then up to three passes of reads. The first of those reads every sector. The others read
just the sectors that were missed in the pass before, unless their writes failed.

A sector is then *bad* if its write failed in that attempt, or if none of its reads gave the right
checksum. The next attempt writes just the bad sectors. If there are still some after four attempts,
the server gives up on the disk.

**The server ends** with one of these lines, and closes the connection.

    DONE revolutions=93 rewrites=0
    FAILED revolutions=51 rewrites=6 cylinder=9 head=1 sectors=2,5
    ERROR no such image

If any sectors had to be read a second or third time, a `DONE` or `FAILED` line ends with the number
of those reads, as in `DONE revolutions=98 rewrites=0 rereads=3`.

## Limits

The figures are from a simulated 300 rpm drive, with a 25 ms step, 0.5 ms to get ready for a job, two
buffers, and a link of 10 µs a byte and 1 ms each way. If nothing goes wrong, a 1.44 MB disk takes it
349 revolutions.

- **A change of speed is followed if a revolution is up to 20% longer or shorter than usual,** on a
  link of 2400 baud or more, or up to 10% at 1200 baud. That goes for a slow start or a later spell,
  in any zone, and on blank tracks too. The passes in which the speed changes may be slower, and may
  put `revolutions` out by about a track's share. After a larger change, the rest of the zone may be
  slow and miscounted. A controller that lags, or a millisecond clock, may be allowed for a little
  differently afterwards, which made 1 or 2 such computers in 100 over 10% slower.
- **The timed revolution may be at the wrong speed, but it has to be even,** since it's all that shows
  how long a sector is. A motor that went from 14% slow to full speed within it took 660 revolutions
  for the 1.44 MB disk. From 12% slow, it took 349.
- **The safety margins can cost 65%** on a computer that only just keeps up. With 1.1 ms to get ready
  for a job, the 1.44 MB disk takes 660 revolutions, where numerical order takes 401.
- **Retries that are taken for a lag can cost 55%.** If every read on that disk's first and fourth
  tracks needs one retry, it takes 677 revolutions, where numerical order takes 437. If they're its
  first and third, it takes 389.
- **A millisecond clock can cost 50%.** A blank 1.44 MB disk, with one buffer, a 6 ms step and 3.4 ms
  each way on the link, takes 480 revolutions by such a clock, and 321 by an exact one. Of 2000 varied
  computers, 49 lost over 10% to it.

Those costs are among the worst that were found, and aren't bounds.

## What's proved, and what's only tested

A rule that's *proved* has been checked by the compiler for every possible case. One that's only
*tested* has been tried on many examples, mostly with a simulated computer and drive.

### Proved

These hold whatever a caller says, however many zones its disk has and however its drive fails.

- **The caller is never overfilled.** It never has more jobs waiting than the `buffers` that it gave.
- **Each sector gets its own bytes,** whatever the order. Every byte of the image belongs to exactly
  one sector.
- **`DONE` means that the disk was written and checked.** Every sector that isn't blank has been sent
  to be written, and every sector has read back with the right checksum since its track was last
  written to. Reads and writes are never waiting together, and no job follows `DONE`.
- **No data is mistaken for blank.** A sector only counts as blank if the caller gave `blank`, and all
  of the sector's bytes are that one.
- **The chosen order is never slower than numerical order,** by the server's own estimate of the
  timing. Each pass goes out in that order, with no job dropped or repeated.
- **A bad disk can't go on forever.** No sector is written more than four times, or read more than
  twelve.
- **A zone is timed before it gets a job.** The timing waits until the image has been read, no job is
  waiting, and all of the earlier tracks have read back correctly.
- **A caller only gets the file that it names,** and only if no part of that name is hidden.
- **The server keeps to the protocol.** It sends nothing but `SPIN`, jobs and closing lines, and only
  waits for a report when one is owed.

The next rules are proved of each decision that the server makes. That the decisions add up, so that a
sound disk really ends in `DONE` and not in `FAILED` or `ERROR`, is only tested.

- The tracks, passes and attempts follow each other as "The protocol" says. No track is skipped, just
  the bad sectors are rewritten, and a disk is only given up on after a track's fourth attempt.
- One or two missed reads are never enough to make a sector bad.
- A report that has been read and understood is accepted if it fits the oldest job, and doesn't have
  that job arrive before it could have been sent. Any other is refused.

### What the proofs don't cover

- They say nothing about real speed. The server's estimates may be wrong, so a real disk can take
  longer than it would in numerical order, as Limits shows. A server that always used numerical order
  would meet the rule too.
- They take the caller's word for what's on its disk, and a wrong sector that happens to have the right
  checksum passes.
- They only show that some fields are read as the caller gave them: `buffers`, `cylinders`, `heads`,
  `size` and `image` on `DISK`, `cylinder` and `size` on `ZONE`, and a report's kind, address and
  checksum.
- They don't cover the network library, or rule out a crash in a session, which would end only that
  caller's connection.

### Only tested

- **Spinning order saves real time,** and so does `blank`. The tests include computers that pause their
  link, lag behind their reports, retry, recalibrate after a miss, have a coarse clock or have a spell
  at the wrong speed. They also check where skew puts a sector, and that a zone takes about as few
  revolutions as a disk of its own.
- **Whole sessions follow the rules.** A referee works out which jobs, `SPIN` lines and closing line
  were due, while the drive misses jobs, misreads sectors and damages their neighbors, and while blank
  sectors turn out to be badly formatted. That covers the rules that a zone is timed just once, and
  that a blank sector is written no more than three times.
- **The closing line and the log have the right counts and sectors.** `revolutions` is an estimate,
  and may be far off after a change of speed that's too large to follow.
- **Valid lines are accepted, and their other fields are read correctly,** such as `sectors` and the
  times. `blank` is never ignored. NOTES.md gives one case in which true times are refused.
- **An image's name can't lead out of the folder,** and a hidden name gets `ERROR no such image`.
- **Callers don't disturb each other,** and nothing that one sends crashes its session. The time limits
  and shutting down are tested too.

Some figures under Limits were measured once, and have no test. They're those for 1200 baud, for an
uneven timed revolution and for shares of computers.

As it runs, the server checks that each report is for the oldest job and has times that could be true,
and that a zone's timed revolution didn't begin before the last job finished.

## Working on it

`stet prove --thorough` checks the proofs, and `stet test --thorough --scripts` runs the tests. NOTES.md
has the rules that must always hold, and the smaller ones that aren't given here.

| Where | What's there |
|-|-|
| src/talk.stet | One connection, and the claims about what a caller is sent |
| src/session.stet | The decisions about which job comes next, and their claims |
| src/planner.stet | The order of each pass, from the estimates in spindle.stet, speed.stet and delays.stet |
| src/scenes/ | Tests of the whole server, with a file for each subject |
| test/support/ | The simulated computer and the referee, which share no code with the server |
| test/run.stet | The largest disks, through the built server |
