// Finds the sittings in which an official worked through a pile.
import ./clock { Minutes, minutes_between }

// `first` and `last` are the times of its first and last stamps.
pub data Sitting { first: Moment, last: Moment, stamps: Int }

// Splits a desk's stamps, which are in order, wherever it paused for more than `max_pause`.
pub fn find(stamps: [Moment], max_pause: Minutes) -> List<Sitting> {
  require stamps.is_sorted()

  // Every stamp is counted once, and falls inside a sitting.
  claim result.sum(sitting => sitting.stamps) == stamps.size
  claim every time in stamps {
    any sitting in result { sitting.first <= time <= sitting.last }
  }

  // Sittings never overlap, and only a long pause ends one.
  claim every sitting in result { sitting.first <= sitting.last }
  claim every i in 1..result.size {
    minutes_between(result[i - 1].last, result[i].first) > max_pause
  }

  var found = List<Sitting>()
  for index, time in stamps {
    invariant every sitting in found {
      index > 0 and sitting.first <= sitting.last <= stamps[index - 1]
    }

    invariant every done in 0..index {
      any sitting in found { sitting.first <= stamps[done] <= sitting.last }
    }

    if edit found.last() is some(current) and minutes_between(current.last, time) <= max_pause {
      current.last = time
      current.stamps += 1
    } else {
      found.push(Sitting { first: time, last: time, stamps: 1 })
    }
  }

  found
}
