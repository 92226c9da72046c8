// Finds the sittings in which an official worked through a pile.
import ./clock { Minutes, minutes_between }

// `first` and `last` are the times of its first and last stamps.
pub data Sitting { first: Moment, last: Moment, stamps: Int }

// Splits a desk's stamps, which are in order, wherever it paused for more than `max_pause`.
pub fn find(stamps: [Moment], max_pause: Minutes) -> List<Sitting> {
  require stamps.is_sorted()

  // Every stamp is counted once, and falls inside a sitting.
  claim result.sum(sitting => sitting.stamps) == stamps.size
  claim every time in stamps {
    any sitting in result { sitting.first <= time <= sitting.last }
  }

  // Sittings never overlap, and only a long pause ends one.
  claim every sitting in result { sitting.first <= sitting.last }
  claim every i in 1..result.size {
    minutes_between(result[i - 1].last, result[i].first) > max_pause
  }

  var found = List<Sitting>()
  for index, time in stamps {
    invariant every sitting in found {
      index > 0 and sitting.first <= sitting.last <= stamps[index - 1]
    }

    if edit found.last() is some(current) and minutes_between(current.last, time) <= max_pause {
      current.last = time
      current.stamps += 1
    } else {
      found.push(Sitting { first: time, last: time, stamps: 1 })
    }
  }

  found
}

// Returns the minutes by which a folder just missed a sitting, or none if it didn't. It has to have
// arrived within `window` of that sitting's end, and then waited longer than it was late.
pub fn just_missed_by(
  all: [Sitting],
  arrived: Moment,
  waited: Int,
  window: Minutes,
  max_pause: Minutes,
) -> Int? {
  claim if result is some(late) {
    0 <= late <= window and late < waited and any sitting in all {
      sitting.last <= arrived and late == minutes_between(sitting.last, arrived)
    }
  }

  begun = all.partition_point(sitting => sitting.first <= arrived)
  latest = try all[..begun].last()
  late = minutes_between(latest.last, arrived)

  // If the log stops before the pause is a long one, the official may still be at work.
  has_ended = latest.last <= arrived and late + waited > max_pause
  if has_ended and late <= window and late < waited { late } else { none }
}
