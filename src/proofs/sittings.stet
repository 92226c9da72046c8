part of sittings

// Only the end of the latest sitting that had begun by `time` can be the last stamp before a long
// pause, and it is if that sitting was over by then.
pub proof fn latest_ends_before_pause(
  all: [Sitting],
  latest: Int,
  time: Moment,
  stamps: [Moment],
  max_pause: Minutes,
) {
  require stamps.is_sorted(), are_sittings_of(all, stamps, max_pause)
  require 0 <= latest < all.size, all[latest].first <= time
  require latest + 1 == all.size or time < all[latest + 1].first

  spec end = all[latest].last
  claim if end <= time { is_last_before_pause(end, time, stamps, max_pause) }
  claim every stamp in stamps {
    if is_last_before_pause(stamp, time, stamps, max_pause) { stamp == end }
  }

  prove every i in 0..=latest { all[i].last <= end }
  prove every i in latest + 1..all.size {
    time < all[i].first and minutes_between(end, all[i].first) > max_pause
  }

  prove every stamp in stamps {
    if is_last_before_pause(stamp, time, stamps, max_pause) { stamp == end }
  } by {
    long_pause_ends_sitting(all, stamp, time, stamps, max_pause)
    prove stamps.has(all[latest].first)
  }
}

proof fn long_pause_ends_sitting(
  all: [Sitting],
  stamp: Moment,
  time: Moment,
  stamps: [Moment],
  max_pause: Minutes,
) {
  require stamps.is_sorted(), are_sittings_of(all, stamps, max_pause)
  require stamps.has(stamp), is_last_before_pause(stamp, time, stamps, max_pause)
  claim any sitting in all { sitting.last == stamp }

  if stamps.find_where(other => stamp < other) is some(next) {
    prove next > 0 and stamps[next - 1] == stamp
  }
}

pub proof fn are_in_order(all: [Sitting], stamps: [Moment], max_pause: Minutes) {
  require are_sittings_of(all, stamps, max_pause)
  claim every j, later in all {
    later.first <= later.last and every i in 0..j { all[i].last < later.first }
  }
}
