part of habits

// A share that's larger than another is larger than any that's no larger than that one.
proof fn shares_are_ordered(high: Leaning, middle: Leaning, followed: Int, real: Int) {
  require high.choices > 0, middle.choices > 0, real > 0
  require high.followed * middle.choices > middle.followed * high.choices
  require middle.followed * real >= followed * middle.choices
  claim high.followed * real > followed * high.choices
}
