import ./fixtures { at, entry }

const month = 43_200

fn longest_among(times: [Moment]) -> Silence? {
  longest(times.map(time => Scan { ..entry(0, "F", "A"), time }))
}

test "a silence is more than 30 days, as a clock shows them" {
  expect longest_among([]) is none
  expect longest_among([at(0)]) is none
  expect longest_among([at(0), at(month) + 59s]) is none
  expect longest_among([at(0) + 59s, at(month + 1)])
    == Silence { start: at(0) + 59s, end: at(month + 1) }
}

test "seconds don't make one silence longer than an earlier one" {
  expect longest_among([at(0), at(2 * month), at(4 * month) + 59s])
    == Silence { start: at(0), end: at(2 * month) }
}

type Months = Int where -3 <= it <= 6
type Minute = Int where 0 <= it <= 2

test "the longest silence is found, or the first of equals, in rows of any order" (
  drawn: List<(Months, Minute)>,
) {
  minutes = drawn.map(((months, minute)) => months * month + minute)
  stretches = minutes.filter_map(start => (start, try minutes.filter(end => end > start).min()))
  expected = stretches
    .filter(((start, end)) => end - start > month)
    .min_by(((start, end)) => (start - end, start))
  expect longest_among(minutes.map(at))
    == expected.map(((start, end)) => Silence { start: at(start), end: at(end) })
}
