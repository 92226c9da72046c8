part of study

proof fn are_scanned_and_passed(
  own: [Leg],
  journey: Journey,
  all: [Journey],
  all_desks: Map<Text, Desk>,
  log: [Scan],
  miss_window: Minutes,
) {
  require all.has(journey), all.all_distinct(other => other.folder)
  require every other in all { other.is_true_to(log) }
  require journey.is_complete(), own.map(leg => leg.visit) == journey.visits
  require every name, desk in all_desks { is_permutation(desk.stamps, desks.stamps_at(name, all)) }
  require every leg in own {
    all_desks.get(leg.visit.desk) is some(desk) and leg.is_right_for(desk, miss_window)
  }

  claim every leg in own {
    leg.visit.is_scanned_in(log) and is_passed_by_another(leg, log)
  } by {
    passed_only_by_another(leg, journey, all, all_desks[leg.visit.desk], log, miss_window)
  }
}

// The stamp that passed it over is in some journey, and so in the log. That journey can't be its
// own, whose visits never overlap.
proof fn passed_only_by_another(
  leg: Leg,
  journey: Journey,
  all: [Journey],
  desk: Desk,
  log: [Scan],
  miss_window: Minutes,
) {
  require all.has(journey), all.all_distinct(other => other.folder)
  require every other in all { other.is_true_to(log) }
  require journey.is_complete(), journey.visits.has(leg.visit)
  require is_permutation(desk.stamps, desks.stamps_at(leg.visit.desk, all))
  require leg.is_right_for(desk, miss_window)
  claim is_passed_by_another(leg, log)

  visit = leg.visit
  if leg.wait.passed_over == 0 and leg.times_passed == 0 { return }

  stamp = desk.stamps.first_where(
    time => sits_through(visit, time) and leg.wait.passed_over == minutes_between(time, visit.until)
  ) else visit.arrived
  desks.stamp_has_a_journey(visit.desk, all, stamp)
  sits_through_no_own_stamp(journey, visit, stamp, log)
}

proof fn sits_through_no_own_stamp(
  journey: Journey,
  visit: journeys.Visit,
  stamp: Moment,
  log: [Scan],
) {
  require journey.is_true_to(log), journey.is_complete(), journey.visits.has(visit)
  require sits_through(visit, stamp)
  claim not journey.is_stamped_at(visit.desk, stamp)
}

proof fn legs_of_joined(folder: Text, legs: [Leg], more: [Leg], owner: Text) {
  require every leg in more { leg.visit.folder == owner }
  claim identical(
    legs_of(folder, legs + more),
    if folder == owner { legs_of(folder, legs) + more } else { legs_of(folder, legs) },
  )
}

proof fn has_a_leg(scan: Scan, journey: Journey, legs: [Leg]) {
  require journey.explains(scan), journey.is_complete()
  require are_legs_of(legs_of(journey.folder, legs), journey)
  claim any leg in legs { leg.visit.folder == scan.folder and leg.visit.explains(scan) }
}

proof fn runs_are_folders(legs: [Leg]) {
  require are_grouped(legs)

  spec runs = legs.chunks_by(folder_of)
  claim identical(runs.flat_map(own => own), legs)
  claim every own in runs {
    own.size > 0 and identical(own, legs_of(own[0].visit.folder, legs))
  }

  decreases legs.size

  if legs.size == 0 { return }

  first = runs[0]
  rest = legs[first.size..]
  owner = legs[0].visit.folder
  prove identical(legs, first + rest)
  prove identical(runs, [first] + rest.chunks_by(folder_of))
  prove every leg in first { leg.visit.folder == owner }
  prove if rest.size > 0 { rest[0].visit.folder != owner }
  never_returns(legs, first.size)
  prove every leg in rest { leg.visit.folder != owner }
  prove are_grouped(rest)
  runs_are_folders(rest)
  prove identical(legs_of(owner, legs), first)
  prove every own in runs[1..] {
    identical(legs_of(own[0].visit.folder, legs), legs_of(own[0].visit.folder, rest))
  } by {
    prove rest.has(own[0])
    prove legs_of(own[0].visit.folder, first).size == 0
  }
}

proof fn never_returns(legs: [Leg], end: Int) {
  require are_grouped(legs), 0 < end <= legs.size
  require end == legs.size or legs[end].visit.folder != legs[0].visit.folder
  claim every i in end..legs.size { legs[i].visit.folder != legs[0].visit.folder }
  decreases legs.size

  if end + 1 < legs.size { never_returns(legs[..legs.size - 1], end) }
}

// Taking out whole folders leaves each of the others' legs next to one another.
proof fn stay_grouped(legs: [Leg], gone: Set<Text>) {
  require are_grouped(legs)
  claim are_grouped(legs.filter(leg => not gone.has(leg.visit.folder)))
}
