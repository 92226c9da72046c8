// Finds the sittings in which an official worked through a pile.
part proofs/sittings

import ./clock { Minutes, minutes_between }

// `first` and `last` are the times of its first and last stamps.
pub data Sitting { first: Moment, last: Moment, stamps: Int }

// Whether `all` are the sittings of these stamps, which are in order. Only one list can be.
pub spec fn are_sittings_of(all: [Sitting], stamps: [Moment], max_pause: Minutes) -> Bool {
  are_apart(all, max_pause)
    and every sitting in all { spans_its_stamps(sitting, stamps) }
    and cover(all, stamps)
    and end_at_every_long_pause(all, stamps, max_pause)
}

// Sittings never overlap, and only a long pause ends one.
spec fn are_apart(all: [Sitting], max_pause: Minutes) -> Bool {
  every j, later in all {
    later.first <= later.last
      and every i in 0..j { minutes_between(all[i].last, later.first) > max_pause }
  }
}

spec fn spans_its_stamps(sitting: Sitting, stamps: [Moment]) -> Bool {
  stamps.has(sitting.first)
    and stamps.has(sitting.last)
    and sitting.stamps == stamps.count(time => sitting.first <= time <= sitting.last)
}

// Every stamp is counted once, and falls inside a sitting.
spec fn cover(all: [Sitting], stamps: [Moment]) -> Bool {
  all.sum(sitting => sitting.stamps) == stamps.size and every time in stamps {
    any sitting in all { sitting.first <= time <= sitting.last }
  }
}

spec fn end_at_every_long_pause(all: [Sitting], stamps: [Moment], max_pause: Minutes) -> Bool {
  every i in 1..stamps.size {
    if minutes_between(stamps[i - 1], stamps[i]) > max_pause {
      any sitting in all { sitting.last == stamps[i - 1] }
    }
  }
}

// Splits a desk's stamps, which are in order, wherever it paused for more than `max_pause`.
pub fn find(stamps: [Moment], max_pause: Minutes) -> List<Sitting> {
  require stamps.is_sorted()
  claim are_sittings_of(result, stamps, max_pause)

  var found = List<Sitting>()
  for index, time in stamps {
    invariant every sitting in found {
      index > 0 and sitting.first <= sitting.last <= stamps[index - 1]
    }

    invariant if index > 0 {
      found.size > 0 and found[found.size - 1].last == stamps[index - 1]
    }

    invariant are_apart(found, max_pause)
    invariant every sitting in found { spans_its_stamps(sitting, stamps[..index]) }
    invariant cover(found, stamps[..index])
    invariant every i in 1..index {
      if minutes_between(stamps[i - 1], stamps[i]) > max_pause {
        any k in 0..found.size - 1 { found[k].last == stamps[i - 1] }
      }
    }

    if edit found.last() is some(current) and minutes_between(current.last, time) <= max_pause {
      proof count_same(
        stamps[..index],
        other => current.first <= other <= current.last,
        other => current.first <= other <= time,
      )
      current.last = time
      current.stamps += 1
    } else {
      prove every other in stamps[..index] { other < time }
      found.push(Sitting { first: time, last: time, stamps: 1 })
    }
  }

  found
}

// Whether `stamp` is the last one up to `time`, and no other follows it without a long pause.
pub spec fn is_last_before_pause(
  stamp: Moment,
  time: Moment,
  stamps: [Moment],
  max_pause: Minutes,
) -> Bool {
  stamp <= time and every other in stamps {
    other <= stamp or (time < other and minutes_between(stamp, other) > max_pause)
  }
}
