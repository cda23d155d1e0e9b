// Judges a finished session from the caller's side, by the rules in README.md and NOTES.md. It
// shares no code with the server, and leaves it free to choose each pass's order.
import ./machine { Deed, Machine, SpinRequest }

pub type Foul { pub readonly reason: Text }

Foul is Shown {
  fn text(self) -> Text { @reason }
}

// Fails unless the machine was sent just the jobs and the closing line that its reports called for.
// On a drive that the server can't follow exactly, its count of revolutions may be let stand.
pub fn judge(machine: Machine, image: [u8], is_count_exact: Bool = true) fails Foul {
  reported = if is_count_exact { none } else { machine.reported_turns() }
  due = closing_line_due(machine, image, reported else machine.turns)
  verdict = machine.verdict else "nothing"
  if verdict != due {
    fail Foul { reason: "it ended with {verdict}, and not {due}" }
  }

  if machine.most_held > machine.hardware.buffers { fail Foul { reason: "the buffers overflowed" } }
  if machine.was_spin_crowded { fail Foul { reason: "a job was outstanding during a SPIN" } }
  if verdict.starts_with("DONE")
      and (machine.disk != image or not machine.weak_sectors.is_empty()) {
    fail Foul { reason: "the disk is said to be done, but it's wrong" }
  }
}

fn closing_line_due(machine: Machine, image: [u8], revolutions: Int) -> Text fails Foul {
  hardware = machine.hardware
  var deeds = Deeds { left: machine.deeds, spins: machine.spin_requests }, rewrites = 0, rereads = 0
  for track in 0..hardware.cylinders * hardware.heads {
    zone = machine.zone(track)
    if track == zone.cylinder * hardware.heads + zone.head {
      deeds.take_spin(if track == 0 { "SPIN" } else { "SPIN {zone.cylinder} {zone.head}" })
    }

    all_sectors = zone.layout.sorted()
    var in_doubt = all_sectors.filter(sector => not is_blank(machine, image, track, sector))
    for attempt in 1..=4 {
      if attempt > 1 { rewrites += in_doubt.size }
      writes = deeds.take_pass("WRITE", track, in_doubt)
      unwritten = missed_sectors(writes)
      var to_read = copy all_sectors
      in_doubt = copy unwritten
      for round in 1..=3 {
        if round > 1 { rereads += to_read.size }
        reads = deeds.take_pass("VERIFY", track, to_read)
        for deed in reads {
          start = machine.start_of(track, deed.sector)
          right = image[start..start + zone.sector_size]
          if not deed.is_missed and deed.bytes_read != right { in_doubt.push_unique(deed.sector) }
        }

        to_read = missed_sectors(reads).filter(sector => not unwritten.has(sector))
      }

      in_doubt = (in_doubt + to_read).sorted()
      if in_doubt.is_empty() { break }
    }

    if not in_doubt.is_empty() {
      deeds.finish()
      sectors = in_doubt.map(sector => "{sector}").join(",")
      return "FAILED revolutions={revolutions} rewrites={rewrites} "
        + "cylinder={track / hardware.heads} head={track % hardware.heads} sectors={sectors}"
        + rereads_field(rereads)
    }
  }

  deeds.finish()
  "DONE revolutions={revolutions} rewrites={rewrites}" + rereads_field(rereads)
}

fn is_blank(machine: Machine, image: [u8], track: Int, sector: Int) -> Bool {
  blank = machine.hardware.blank else return false
  (start, size) = (machine.start_of(track, sector), machine.zone(track).sector_size)
  image[start..start + size] == List.filled(size, blank)
}

fn rereads_field(count: Int) -> Text {
  if count > 0 { " rereads={count}" } else { "" }
}

fn missed_sectors(pass: [Deed]) -> List<Int> {
  pass.filter(deed => deed.is_missed).map(deed => deed.sector).sorted()
}

type Deeds { left: [Deed], spins: [SpinRequest], taken: Int = 0 }

fn Deeds.take_spin(edit self, line: Str) fails Foul {
  if @spins.first() != SpinRequest { line, after_deeds: @taken } {
    fail Foul { reason: "{line} was due after {@taken} jobs" }
  }

  @spins = @spins[1..]
}

// The next deeds have to be one for each of `sectors`, which are sorted.
fn Deeds.take_pass(edit self, verb: Str, track: Int, sectors: [Int]) -> List<Deed> fails Foul {
  pass = copy @left.first_items(sectors.size)
  @left = @left[pass.size..]
  @taken += pass.size
  is_due = pass.all(deed => deed.verb == verb and deed.track == track)
    and pass.map(deed => deed.sector).sorted() == sectors
  if not is_due {
    fail Foul { reason: "a {verb} of {sectors} was due on track {track}" }
  }

  pass
}

fn Deeds.finish(self) fails Foul {
  if not @left.is_empty() { fail Foul { reason: "{@left.size} jobs came after the end" } }
  if not @spins.is_empty() { fail Foul { reason: "{@spins[0].line} wasn't due" } }
}
