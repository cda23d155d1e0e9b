import ./strides { parts_per_turn }

// Three laps have shown 200 ms. Then five strides of a whole revolution each show `rotation`.
test "the pace replaces the samples only if they would have misjudged it by 1% of a revolution" {
  (rotation, tick, estimate) = each(
    (200_400, 0, 200_000),
    (200_401, 0, 200_401),
    (200_800, 1000, 200_000),
    (200_801, 1000, 200_801),
  )
  var speed = Speed(200_000, tick)
  speed.learn([200_000, 400_000, 200_000], [])
  speed.learn([], List.filled(5, Stride { elapsed: rotation, angle: parts_per_turn }))
  expect speed.rotation == estimate
}

test "the pace is only a sample if the clock's ticks don't explain it" {
  (rotation, estimate) = each((200_400, 200_000), (200_401, 200_401))
  var speed = Speed(200_000, 1000)
  speed.learn([], List.filled(5, Stride { elapsed: rotation, angle: parts_per_turn }))
  expect speed.rotation == estimate
}
