const track = Track { cylinder: 3, head: 1 }

fn at(sector: Sector) -> Address { Address { track, sector } }

fn written(address: Address) -> Report {
  Report { address, outcome: :written, times: Times { arrived: 0, ready: 0, finished: 0 } }
}

test "each report makes room for one more sector" {
  var pass = Pass(:write, track, [3, 1, 2], 2, 0)
  expect pass.next() == at(3) and pass.next() == at(1) and pass.next() is none
  pass.accept(written(at(3)))
  expect pass.next() == at(2) and pass.next() is none
  pass.accept(written(at(1)))
  expect pass.next() is none and not pass.is_complete()
  pass.accept(written(at(2)))
  expect pass.is_complete()
}

test "a report of anything but the oldest job is refused, and makes no room" {
  var pass = Pass(:write, track, [3, 1, 2], 2, 0)
  expect pass.accept(written(at(3))) fails UnexpectedReport {}
  _ = pass.next()
  _ = pass.next()
  other = each(at(1), at(2), Address { track: Track { cylinder: 3, head: 0 }, sector: 3 })
  expect pass.accept(written(other)) fails UnexpectedReport {}
  expect pass.next() is none
}

test "a report of the wrong kind of job is refused" {
  (kind, outcome) = each((Kind.write, Outcome.read_back(0)), (Kind.verify, Outcome.written))
  var pass = Pass(kind, track, [1], 1, 0)
  _ = pass.next()
  expect pass.accept(Report { ..written(at(1)), outcome }) fails UnexpectedReport {}
}

test "a job can't have arrived before it could be sent" {
  var pass = Pass(:write, track, [1, 2], 1, 10)
  job = Report { ..written(at(1)), times: Times { arrived: 10, ready: 20, finished: 30 } }
  _ = pass.next()
  expect pass.accept(written(at(1))) fails UnexpectedReport {}
  pass.accept(job)
  _ = pass.next()
  early = Report { ..written(at(2)), times: Times { arrived: 29, ready: 40, finished: 50 } }
  expect pass.accept(early) fails UnexpectedReport {}
}
