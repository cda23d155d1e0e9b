// Proves that a pass has no sector twice, for each way in which its sectors are chosen.
import ./format { Layout, Sector }
import ./pass { Report }

pub spec fn has_no_repeat(sectors: [Sector]) -> Bool {
  opaque

  every sector: Sector { sectors.count_of(sector) <= 1 }
}

pub proof fn of_layout(layout: Layout) {
  claim has_no_repeat(layout)

  prove every sector in layout { layout.count(other => other == sector) == 1 }
  prove every sector: Sector {
    layout.count_of(sector) == layout.count(other => other == sector)
  }
}

pub proof fn reordered(sectors: [Sector], order: [Sector]) {
  require has_no_repeat(sectors), is_permutation(order, sectors)
  claim has_no_repeat(order)

  prove every sector: Sector { order.count_of(sector) == sectors.count_of(sector) } by {
    permutation_count_of(order, sectors, sector)
  }
}

pub proof fn filtered(sectors: [Sector], test: fn(Sector) -> Bool) {
  require has_no_repeat(sectors)
  claim has_no_repeat(sectors.filter(test))

  prove every sector: Sector {
    sectors.filter(test).count_of(sector) <= sectors.count_of(sector)
  }
}

pub proof fn chosen(reports: [Report], test: fn(Report) -> Bool) {
  require has_no_repeat(reports.map(report => report.address.sector))
  claim has_no_repeat(reports.filter(test).map(report => report.address.sector))

  prove every sector: Sector {
    reports.filter(test).map(report => report.address.sector).count_of(sector)
      <= reports.map(report => report.address.sector).count_of(sector)
  }
}
