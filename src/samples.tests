fn of(measurements: [Size]) -> Samples {
  var samples = Samples()
  for measurement in measurements { samples.add(measurement) }

  samples
}

expect of([]).median() is none
expect of([9, 1, 500, 2, 3]).median() == 3
expect of(List.filled(100, 9) + List.filled(17, 2)).median() == 2

expect of([]).cautious() == 0
expect of([1, 9, 2]).cautious() == 9
expect of([9, 1, 500, 2]).cautious() == 9
expect of([500, 500] + List.filled(30, 2)).cautious() == 500
expect of([500, 500] + List.filled(31, 2)).cautious() == 2
