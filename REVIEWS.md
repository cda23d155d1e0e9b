# Reviews

## 2027-01-09, at d07f950

One bug was found, in the timing. There were no wrong bytes, overfull buffers, false `DONE`s or
panics. All figures are from the built server and a simulated drive, which is timed as
test/support/machine.stet's default one is unless a case says otherwise.

### Bug: a motor that's still slow at `SPIN` spoils the count and the order for the whole disk
**Input.** A 360K disk with no faults, at 9600 baud (1042 µs a byte). The motor is still coming up to
speed, so its first two revolutions take 216 ms. Every later one takes exactly 200 ms, and all of the
reported times are true.

    DISK cylinders=40 heads=2 size=512 sectors=1,2,3,4,5,6,7,8,9 buffers=1 image=360k.img
    SPUN 7210 27062 207542 223210

**Right answer.** About 2710 revolutions, both used and reported, as on a drive that's steady from the
start. SPEC.md has the server estimate the rotation from the caller's reports and report the
revolutions used, and all but the first few of the 1440 reports show a steady 200 ms. If those two
revolutions take 214 ms, it does recover: it uses 2717 and reports 2712.

**What it did.** The disk made 3290 revolutions, and the server said `DONE revolutions=2491
rewrites=0`. So the count is 24% too low, though `SPUN` was only 8% off, and nothing warns of it.
Numerical order takes 3080. It never recovers: the last track takes 42 revolutions, against 34. With
`buffers=2` it reported 1967 for 2384. It wasn't seen on a fast link, or with a start that was 4% slow
or less. The disk's bytes are right.

### For the owner to decide
README.md or NOTES.md names each of these, so none is counted as a bug.
1. **All-blank tracks are read, though the ticket says to go straight on.** That's the open question
   in NOTES.md. A 360K disk with data only on cylinder 0 took 462 revolutions at 9600 baud with one
   buffer, and 390 of them (78 s) went on the empty tracks. But with 1 sector in 100 badly formatted,
   it was the reading that got 11 blank sectors mended.
2. **Anyone who reaches the port can read any file in the folder,** even a hidden one that isn't an
   image. `DISK cylinders=1 heads=1 size=11 sectors=1 buffers=1 image=.private` and a made-up `SPUN`
   got all of an 11-byte file.
3. **The safety margins can nearly double the time,** which is more than NOTES.md's example shows. An
   80-track disk of 10 sectors, blank from its fifth track on, took 166 revolutions against 87 in
   numerical order. The computer had three buffers, a 6 ms step, 0.1 ms of setup and 2 ms for a
   checksum. Of 2000 steady computers, 36 were over 10% slower than in numerical order.
4. **A millisecond clock, which README.md calls good enough, can cost 40%.** An 80-track disk of 18
   sectors with `skew=3` took 366 revolutions, against 258 by a microsecond clock and 1496 in
   numerical order. The computer was as in 3, with eight buffers and 0.2 ms of latency. Of the same
   2000, 136 lost over 10% to such a clock.
5. **Over all-blank tracks, `revolutions` is off by as much as `SPUN` was.** An empty 360K disk whose
   timed revolution was 5% slow was reported as 378 for 397. With a steady drive it's within about 2%.
6. **A job that waits over 71 minutes can end a true session.** With 26 sectors and 20 buffers, 20
   writes of four minutes each and then quick ones gave `ERROR impossible times`. That's unlikely on
   real hardware.

### What else was tried
- 3000 random disks against a caller and referee written for this review, which checked every job, its
  bytes, and all of the closing line but its revolutions. They mixed zones, skews, blank and nearly
  blank sectors, bad formatting, missed jobs, damaged neighbors, 1 to 65,535 buffers and clocks that
  wrap.
- 1500 sessions with extreme but allowed times, and odd values of `blank`, `ZONE` and `SPUN`.
- Odd image names, `..`, links into and out of the folder, a pipe, and the folder itself as a link.
- Lines that were cut short or too long, an image overwritten during its session, 60 callers at once,
  a shutdown during a session, and a restart.
- 4 MiB disks: 32,640 sectors took 13 s, including the caller's time.
