// Proves that a pass has no sector twice, for each way in which its sectors are chosen.
import ./format { Layout, Sector }
import ./pass { Report }

pub spec fn has_no_repeat(sectors: [Sector]) -> Bool {
  opaque

  every sector: Sector { sectors.count_of(sector) <= 1 }
}

pub proof fn of_layout(layout: Layout) { claim has_no_repeat(layout) }

pub proof fn reordered(sectors: [Sector], order: [Sector]) {
  require has_no_repeat(sectors), is_permutation(order, sectors)
  claim has_no_repeat(order)
}

pub proof fn filtered(sectors: [Sector], test: fn(Sector) -> Bool) {
  require has_no_repeat(sectors)
  claim has_no_repeat(sectors.filter(test))
}

pub proof fn chosen(reports: [Report], test: fn(Report) -> Bool) {
  require has_no_repeat(reports.map(report => report.address.sector))
  claim has_no_repeat(reports.filter(test).map(report => report.address.sector))
}
