part of study

// Whether each journey has its legs, and each leg is a visit of a complete journey that keeps the
// rules for its desk.
spec fn are_divided(
  legs: [Leg],
  all: [Journey],
  all_desks: Map<Text, Desk>,
  miss_window: Minutes,
) -> Bool {
  (every journey in all { are_legs_of(legs_of(journey.folder, legs), journey) })
    and every leg in legs {
      (any journey in all { journey.is_complete() and journey.visits.has(leg.visit) })
        and all_desks.get(leg.visit.desk) is some(desk)
        and leg.is_right_for(desk, miss_window)
    }
}

// Carries what's known of the journeys and the desks over to the scans that they came from.
proof fn are_true_to_log(
  legs: [Leg],
  incomplete: [Journey],
  all: [Journey],
  all_desks: Map<Text, Desk>,
  log: [Scan],
  miss_window: Minutes,
) {
  require all.all_distinct(journey => journey.folder)
  require every journey in all { journey.is_true_to(log) }
  require every scan in log {
    any journey in all { journey.explains(scan) }
  }

  require every name, desk in all_desks {
    is_permutation(desk.stamps, desks.stamps_at(name, all))
      and is_permutation(desk.visits, desks.visits_at(name, all))
  }

  require are_divided(legs, all, all_desks, miss_window)
  require identical(incomplete, all.filter(journey => journey.unpaired.size > 0))

  claim every name, desk in all_desks { desk.has_its_stamps() } by {
    desks.stamps_are_kept(name, desk, all)
  }

  claim every leg in legs {
    leg.visit.is_scanned_in(log) and is_passed_by_another(leg, log)
  } by {
    if all.first_where(one => one.is_complete() and one.visits.has(leg.visit)) is some(journey) {
      passed_only_by_another(leg, journey, all, all_desks[leg.visit.desk], log, miss_window)
    }
  }

  claim every scan in log { is_accounted_for(scan, legs, incomplete) } by {
    if all.first_where(journey => journey.explains(scan)) is some(journey) {
      if journey.is_complete() { has_a_leg(scan, journey, legs) }
    }
  }
}

// The stamp that passed it over is in some journey, and so in the log. That journey can't be its
// own, whose visits never overlap.
proof fn passed_only_by_another(
  leg: Leg,
  journey: Journey,
  all: [Journey],
  desk: Desk,
  log: [Scan],
  miss_window: Minutes,
) {
  require all.has(journey), all.all_distinct(other => other.folder)
  require every other in all { other.is_true_to(log) }
  require journey.is_complete(), journey.visits.has(leg.visit)
  require is_permutation(desk.stamps, desks.stamps_at(leg.visit.desk, all))
  require leg.is_right_for(desk, miss_window)
  claim is_passed_by_another(leg, log)

  visit = leg.visit
  if leg.wait.passed_over == 0 and leg.times_passed == 0 { return }

  stamp = desk.stamps.first_where(
    time => sits_through(visit, time) and leg.wait.passed_over == minutes_between(time, visit.until)
  ) else visit.arrived
  desks.stamp_has_a_journey(visit.desk, all, stamp)
  sits_through_no_own_stamp(journey, visit, stamp, log)
}

proof fn sits_through_no_own_stamp(
  journey: Journey,
  visit: journeys.Visit,
  stamp: Moment,
  log: [Scan],
) {
  require journey.is_true_to(log), journey.is_complete(), journey.visits.has(visit)
  require sits_through(visit, stamp)
  claim not journey.is_stamped_at(visit.desk, stamp)
}

// The legs of the journey at `index` are added to that folder, and to no other.
proof fn join_their_own_folder(own: [Leg], index: Int, legs: [Leg], all: [Journey]) {
  require 0 <= index < all.size, all.all_distinct(journey => journey.folder)
  require every leg in own { leg.visit.folder == all[index].folder }
  require legs_of(all[index].folder, legs).size == 0
  claim every i, other in all {
    earlier = legs_of(other.folder, legs)
    identical(legs_of(other.folder, legs + own), if i == index { own } else { earlier })
  }
}

proof fn has_a_leg(scan: Scan, journey: Journey, legs: [Leg]) {
  require journey.explains(scan), journey.is_complete()
  require are_legs_of(legs_of(journey.folder, legs), journey)
  claim any leg in legs { leg.visit.folder == scan.folder and leg.visit.explains(scan) }
}

proof fn runs_are_folders(legs: [Leg]) {
  require are_grouped(legs)

  spec runs = legs.chunks_by(folder_of)
  claim identical(runs.flat_map(own => own), legs)
  claim every own in runs {
    own.size > 0 and identical(own, legs_of(own[0].visit.folder, legs))
  }

  decreases legs.size

  if legs.size == 0 { return }

  first = runs[0]
  rest = legs[first.size..]
  owner = legs[0].visit.folder
  prove identical(legs, first + rest)
  prove identical(runs, [first] + rest.chunks_by(folder_of))
  prove every leg in first { leg.visit.folder == owner }
  prove if rest.size > 0 { rest[0].visit.folder != owner }
  never_returns(legs, first.size)
  prove every leg in rest { leg.visit.folder != owner }
  prove are_grouped(rest)
  runs_are_folders(rest)
  prove identical(legs_of(owner, legs), first)
  prove every own in runs[1..] {
    identical(legs_of(own[0].visit.folder, legs), legs_of(own[0].visit.folder, rest))
  } by {
    prove rest.has(own[0])
    prove legs_of(own[0].visit.folder, first).size == 0
  }
}

proof fn never_returns(legs: [Leg], end: Int) {
  require are_grouped(legs), 0 < end <= legs.size
  require end == legs.size or legs[end].visit.folder != legs[0].visit.folder
  claim every i in end..legs.size { legs[i].visit.folder != legs[0].visit.folder }
  decreases legs.size

  if end + 1 < legs.size { never_returns(legs[..legs.size - 1], end) }
}

// Taking out whole folders leaves each of the others' legs next to one another.
proof fn stay_grouped(legs: [Leg], gone: Set<Text>) {
  require are_grouped(legs)
  claim are_grouped(legs.filter(leg => not gone.has(leg.visit.folder)))
}
