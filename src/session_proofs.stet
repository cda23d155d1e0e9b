// The lemmas that session.stet's claims rest on. Nothing here is run.
part of session

proof fn Session.rereads_have_no_repeat(self) {
  require @pass.is_complete()
  claim has_no_repeat(@spec_sectors_to_reread())

  distinct.chosen(@pass.reports, report => {
    report.outcome is :failed and not @attempt.failed_writes.has(report.address.sector)
  })
}

proof fn Session.reads_begin_with_each_sector(self) {
  require @pass.kind is :verify and @pass.is_complete()
  claim begins_with_each(@attempt.earlier_reads + @pass.reports, @spec_layout())
  claim every seen in @attempt.earlier_reads + @pass.reports {
    seen.address.track == @pass.track and @image.format.has(seen.address)
  }

  prove @pass.reports.map(report => report.address.sector) == @pass.order
}

// After a round, a sector whose write succeeded has been found, or else missed in every round.
proof fn Session.round_accounts_for_each_sector(self) {
  require @pass.kind is :verify and @pass.is_complete()

  spec reads = @attempt.earlier_reads + @pass.reports
  spec missed = @spec_sectors_to_reread()
  claim begins_with_each(reads, @spec_layout())
  claim every sector in @spec_layout() {
    @attempt.failed_writes.has(sector)
      or was_found(reads, sector)
      or (missed.has(sector) and misses(reads, sector) > @attempt.earlier_rounds)
  }

  prove @pass.reports.map(report => report.address.sector) == @pass.order

  // Each sector in this round was either found, or missed once more.
  prove every seen in @pass.reports {
    if seen.outcome is :failed {
      misses(@pass.reports, seen.address.sector) >= 1
    } else {
      was_found(@pass.reports, seen.address.sector)
    }
  }

  prove every sector in @pass.order {
    @attempt.failed_writes.has(sector)
      or was_found(@pass.reports, sector)
      or (missed.has(sector) and misses(@pass.reports, sector) >= 1)
  }
}

// The first round has each sector once, so choosing from it is choosing from the whole track.
proof fn Session.unsound_are_bad(self, first_round: [Sector], sound: [Sector]) {
  require is_permutation(first_round, @spec_layout())
  require every sector in first_round { sound.has(sector) == not @doubts(sector) }

  spec unsound = first_round.filter(sector => not sound.has(sector))
  claim is_permutation(unsound, @spec_bad_sectors()) and has_no_repeat(unsound)

  filter_same(first_round, sector => not sound.has(sector), sector => @doubts(sector))

  // The layout has no repeat, so nor has the first round, or any choice from it.
  distinct.of_layout(@spec_layout())
  distinct.reordered(@spec_layout(), first_round)
  distinct.filtered(first_round, sector => not sound.has(sector))
}

proof fn Session.bad_sectors_have_shown_faults(self, bad_sectors: [Sector]) {
  require @pass.kind is :verify and @pass.is_complete()
  require is_permutation(bad_sectors, @spec_bad_sectors())
  require every sector in @spec_layout() {
    @attempt.failed_writes.has(sector)
      or was_found(@reads(), sector)
      or misses(@reads(), sector) >= 3
  }

  claim every sector in bad_sectors { @spec_layout().has(sector) and @has_shown_fault(sector) }

  @reads_begin_with_each_sector()
  prove every sector in bad_sectors { @spec_layout().has(sector) and @doubts(sector) }
}
