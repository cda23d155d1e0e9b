# Reviews

## 2027-01-09, at d07f950

One bug was found, in the timing. There were no wrong bytes, overfull buffers, false `DONE`s or
panics. All figures are from the built server and a simulated drive, which is timed as
test/support/machine.stet's default one is unless a case says otherwise.

### Bug: a motor that's still slow at `SPIN` spoils the count and the order for the whole disk
**Input.** A 360K disk with no faults, at 9600 baud (1042 µs a byte). The motor is still coming up to
speed, so its first two revolutions take 216 ms. Every later one takes exactly 200 ms, and all of the
reported times are true.

    DISK cylinders=40 heads=2 size=512 sectors=1,2,3,4,5,6,7,8,9 buffers=1 image=360k.img
    SPUN 7210 27062 207542 223210

**Right answer.** About 2710 revolutions, both used and reported, as on a drive that's steady from the
start. SPEC.md has the server estimate the rotation from the caller's reports and report the
revolutions used, and all but the first few of the 1440 reports show a steady 200 ms. If those two
revolutions take 214 ms, it does recover: it uses 2717 and reports 2712.

**What it did.** The disk made 3290 revolutions, and the server said `DONE revolutions=2491
rewrites=0`. So the count is 24% too low, though `SPUN` was only 8% off, and nothing warns of it.
Numerical order takes 3080. It never recovers: the last track takes 42 revolutions, against 34. With
`buffers=2` it reported 1967 for 2384. It wasn't seen on a fast link, or with a start that was 4% slow
or less. The disk's bytes are right.

### For the owner to decide
README.md or NOTES.md names each of these, so none is counted as a bug.
1. **All-blank tracks are read, though the ticket says to go straight on.** That's the open question
   in NOTES.md. A 360K disk with data only on cylinder 0 took 462 revolutions at 9600 baud with one
   buffer, and 390 of them (78 s) went on the empty tracks. But with 1 sector in 100 badly formatted,
   it was the reading that got 11 blank sectors mended.
2. **Anyone who reaches the port can read any file in the folder,** even a hidden one that isn't an
   image. `DISK cylinders=1 heads=1 size=11 sectors=1 buffers=1 image=.private` and a made-up `SPUN`
   got all of an 11-byte file.
3. **The safety margins can nearly double the time,** which is more than NOTES.md's example shows. An
   80-track disk of 10 sectors, blank from its fifth track on, took 166 revolutions against 87 in
   numerical order. The computer had three buffers, a 6 ms step, 0.1 ms of setup and 2 ms for a
   checksum. Of 2000 steady computers, 36 were over 10% slower than in numerical order.
4. **A millisecond clock, which README.md calls good enough, can cost 40%.** An 80-track disk of 18
   sectors with `skew=3` took 366 revolutions, against 258 by a microsecond clock and 1496 in
   numerical order. The computer was as in 3, with eight buffers and 0.2 ms of latency. Of the same
   2000, 136 lost over 10% to such a clock.
5. **Over all-blank tracks, `revolutions` is off by as much as `SPUN` was.** An empty 360K disk whose
   timed revolution was 5% slow was reported as 378 for 397. With a steady drive it's within about 2%.
6. **A job that waits over 71 minutes can end a true session.** With 26 sectors and 20 buffers, 20
   writes of four minutes each and then quick ones gave `ERROR impossible times`. That's unlikely on
   real hardware.

### What else was tried
- 3000 random disks against a caller and referee written for this review, which checked every job, its
  bytes, and all of the closing line but its revolutions. They mixed zones, skews, blank and nearly
  blank sectors, bad formatting, missed jobs, damaged neighbors, 1 to 65,535 buffers and clocks that
  wrap.
- 1500 sessions with extreme but allowed times, and odd values of `blank`, `ZONE` and `SPUN`.
- Odd image names, `..`, links into and out of the folder, a pipe, and the folder itself as a link.
- Lines that were cut short or too long, an image overwritten during its session, 60 callers at once,
  a shutdown during a session, and a restart.
- 4 MiB disks: 32,640 sectors took 13 s, including the caller's time.

## 2027-01-09, second review, at 17ac274

This looked where the first didn't: trouble partway through a disk, callers on a real clock, and the
folder and the port while the server runs. One new bug was found, again in the timing, and a second way
into the first review's. There were no wrong bytes, false `DONE`s or panics. The drive is timed as above,
and "the 1.44 MB disk" is this one, which takes 349 revolutions if nothing goes wrong:

    DISK cylinders=80 heads=2 size=512 sectors=1,2,3,4,5,6,7,8,9,10,11,12,13,14,15,16,17,18 buffers=2 image=1440k.img

### Bug: a controller that lags only on writes can miss its sectors for the whole disk
**Input.** The 1.44 MB disk, with no faults. The controller needs 12 ms more than it reports before a
write, and nothing more before a read. That's machine.stet's `lag: 12_000`, applied to `WRITE` alone,
and with that one change machine.stet gives the same 3062 as below.

**Right answer.** At most about 1047 revolutions, which is what a strictly slower computer takes: one
with the same lag on both writes and reads. NOTES.md says that after three narrow misses in one pass,
later passes allow for the lag, and README.md lists computers that lag behind their reports as tested.

**What it did.** `DONE revolutions=3062 rewrites=0`, which is 10 minutes instead of 3½, and hardly better
than numerical order's 3201. It never learns: the last track takes 20 revolutions, against 6. There,
write after write is still ready 11.2 ms before its sector, misses it by 0.8 ms and waits a revolution:

    WROTE 79 1 4 608391364 608422184 608642572
    WROTE 79 1 6 608429364 608643072 608863460
    WROTE 79 1 8 608650252 608863960 609084348

With 25 ms it takes 3744, against 1344 with the lag on both and 3201 in numerical order. A lag on reads
alone does the same (3003 at 12 ms), and so does one buffer (3519 against 1199 at 16 ms). It wasn't seen
at 10 ms or less, nor at every longer lag. The bytes and the count are right.

### The first review's bug can also start after a true `SPUN`
**Input.** The drive takes 166,667 µs a revolution, at `SPIN` too, but 183,333 µs for the 30 revolutions
after its first 70, as if a belt slipped for five seconds. The link is 38,400 baud (260 µs a byte), and
the disk has 40 cylinders, two heads and sectors 1 to 26 of 128 bytes, with `buffers=2`.

**Right answer.** About 790 revolutions, used and reported. A steady drive takes 789, and the same dip
after the first 40 takes 791.

**What it did.** The disk made 1544, and the server said `DONE revolutions=1206`. The last track still
takes 23, against 10. Dips of 5% and 8%, tried on other disks, left the count right.

### For the owner to decide
Neither is counted as a bug. Both are slower than numerical order on a worn disk, though the computer
keeps up easily and its speed is judged rightly, so README.md's two reasons for that don't cover them.
1. **Retries on two tracks can halve the speed of the next seventy.** NOTES.md names this ("the next try
   is much further off"). If every read on the 1.44 MB disk's first and third tracks needs one retry, it
   takes 528 revolutions, against 437 in numerical order, and 387 if they're its first and second. With
   5 jobs in 100 retried at random, 20 disks averaged 910 against 686.
2. **A drive that recalibrates after `MISSED` slows the jobs that follow.** With 1 job in 100 missed, and
   300 ms before the next is ready, 20 such disks averaged 741 against 591 in numerical order. Without
   the 300 ms it was 525 against 508. It does recover once the misses stop.

### What else was tried
- 2000 computers with one early upset each: stalls on the link, a slow job, misses, retries or a dip in
  speed. Only retries and a dip made the disk's second half over 10% slower.
- 2000 more with interleaved layouts, blank sectors, a wavering motor, paused links and slow checksums,
  from 2400 baud up. `blank` never cost over 7%, and `revolutions` was within 2%.
- Tracks that aren't lined up with each other, a 1024 Hz clock, and links down to 1200 baud.
- Six callers on the real clock, with and without `TCP_NODELAY`, and beside callers that ran flat out.
- The folder renamed, replaced, deleted and relinked while the server ran. No stale image was served.
- A full server: 150 silent strangers pushed out no session and kept no caller out. With every slot in
  real use, the next got `ERROR server full`. A silent session ended after five real minutes.
- `ERROR` while `ZONE` lines were still coming, a whole session sent at once and half closed, and control
  characters in a name, which the log escapes. After 8500 sessions the server held under 9 MB.
