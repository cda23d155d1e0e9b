import ./format { Format }
import ./pass { Times }

// Two sectors of one byte on each of four tracks.
fn new_session() -> Session {
  format = Format { cylinders: 2, heads: 2, sector_size: 1, layout: [2, 1] }
  Session(Image.of(format, copy "abcdefgh".bytes) else panic("it fits"), 1)
}

test "every sector of every track is written" {
  var session = new_session(), jobs = List<Text>(), ending: Ending? = none
  while ending is none {
    :write(address, bytes) = session.next_job() else panic("the caller has room")
    expect session.next_job() is none
    jobs.push("{address.track.cylinder}{address.track.head}{address.sector}{bytes.utf8_lossy()}")
    times = Times { arrived: 0, ready: 0, finished: 0 }
    ending = session.accept(Report { address, outcome: :written, times })
  }

  expect jobs.join(" ") == "001a 002b 011c 012d 101e 102f 111g 112h"
  expect session.next_job() is none
}
