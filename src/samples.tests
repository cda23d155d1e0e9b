fn of(measurements: [Size]) -> Samples {
  var samples = Samples()
  for measurement in measurements { samples.add(measurement) }

  samples
}

expect of([]).median() is none
expect of([9, 1, 500, 2, 3]).median() == 3
expect of(List.filled(100, 9) + List.filled(17, 2)).median() == 2
