part of stuck

spec fn later_than(arrived: Moment, times: [Moment]) -> Int {
  times.count(time => minute_of(time) > minute_of(arrived))
}

spec fn are_newest_of(times: [Moment], desk: Desk) -> Bool {
  times.is_sorted() and every arrived: Moment {
    later_than(arrived, times) == sittings_ahead_of(arrived, desk)
  }
}

// Whether each sitting has the latest arrival among these visits that it stamped.
spec fn are_newest_by_sitting(newest: [Moment?], all: [Sitting], visits: [Visit]) -> Bool {
  newest.size == all.size and every i, sitting in all {
    (every visit in visits {
      if is_stamped_in(visit, sitting) { newest[i] is some(time) and visit.arrived <= time }
    })
      and if newest[i] is some(time) {
        any visit in visits { is_stamped_in(visit, sitting) and visit.arrived == time }
      }
  }
}

proof fn counts_sittings(newest: [Moment?], all: [Sitting], visits: [Visit], arrived: Moment) {
  require are_newest_by_sitting(newest, all, visits)
  claim later_than(arrived, newest.filter_map(time => time))
    == all.count(sitting => any other in visits {
      is_stamped_in(other, sitting) and minute_of(other.arrived) > minute_of(arrived)
    })

  decreases all.size

  if all.size > 0 {
    counts_sittings(newest[..all.size - 1], all[..all.size - 1], visits, arrived)
  }
}
