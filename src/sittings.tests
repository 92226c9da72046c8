import ./fixtures { at }

test "a pause ends a sitting only when it's over the limit" {
  expect find([0, 0, 30, 60, 91].map(at), 30) == [
    Sitting { first: at(0), last: at(60), stamps: 4 },
    Sitting { first: at(91), last: at(91), stamps: 1 },
  ]
  expect find([0, 0, 1].map(at), 0).map(sitting => sitting.stamps) == [2, 1]
  expect find([], 30) == []
}

test "a sitting runs from stamp to stamp, with no long pause" (minutes: List<u8>, max_pause: u8) {
  stamps = minutes.sorted().map(minute => at(minute))
  for sitting in find(stamps, max_pause) {
    inside = stamps.filter(time => sitting.first <= time <= sitting.last)
    expect sitting
      == Sitting { first: inside[0], last: inside[inside.size - 1], stamps: inside.size }
    expect every i in 1..inside.size { inside[i] - inside[i - 1] <= 1m * max_pause }
  }
}

test "a sitting is just missed only in the window after its last stamp" {
  all = find([100, 120, 900].map(at), 30)
  missed =
    [99, 110, 120, 121, 150, 151, 905].map(minute => just_missed_by(all, at(minute), 500, 30, 30))
  expect missed == [none, none, 0, 1, 30, none, 5]
  expect just_missed_by([], at(0), 500, 30, 30) is none
}

test "a folder that's nearer the next sitting didn't just miss the last" {
  all = find([100, 140].map(at), 30)
  expect just_missed_by(all, at(119), 21, 30, 30) == 19
  expect just_missed_by(all, at(120), 20, 30, 30) is none
  expect just_missed_by(all, at(100), 0, 30, 30) is none
}
