import ./fixtures { at }

test "a pause ends a sitting only when it's over the limit" {
  expect find([0, 0, 30, 60, 91].map(at), 30) == [
    Sitting { first: at(0), last: at(60), stamps: 4 },
    Sitting { first: at(91), last: at(91), stamps: 1 },
  ]
  expect find([0, 0, 1].map(at), 0).map(sitting => sitting.stamps) == [2, 1]
  expect find([], 30) == []
}

test "a sitting runs from stamp to stamp, with no long pause" (minutes: List<u8>, max_pause: u8) {
  stamps = minutes.sorted().map(minute => at(minute))
  for sitting in find(stamps, max_pause) {
    inside = stamps.filter(time => sitting.first <= time <= sitting.last)
    expect sitting
      == Sitting { first: inside[0], last: inside[inside.size - 1], stamps: inside.size }
    expect every i in 1..inside.size { inside[i] - inside[i - 1] <= 1m * max_pause }
  }
}
