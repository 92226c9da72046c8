part of study

proof fn passed_only_by_another(
  leg: Leg,
  journey: Journey,
  all: [Journey],
  desk: Desk,
  log: [Scan],
  miss_window: Minutes,
) {
  require all.has(journey), all.all_distinct(other => other.folder)
  require every other in all { other.is_true_to(log) }
  require journey.is_complete(), journey.visits.has(leg.visit)
  require is_permutation(desk.stamps, desks.stamps_at(leg.visit.desk, all))
  require leg.is_right_for(desk, miss_window)
  claim is_passed_by_another(leg, log)

  visit = leg.visit
  if leg.wait.passed_over == 0 and leg.times_passed == 0 { return }

  stamp = desk.stamps.first_where(
    time => sits_through(visit, time) and leg.wait.passed_over == minutes_between(time, visit.until)
  ) else visit.arrived
  prove sits_through(visit, stamp) and desks.stamps_at(visit.desk, all).has(stamp)
  desks.stamp_has_a_journey(visit.desk, all, stamp)
  other = all.first_where(each => each.is_stamped_at(visit.desk, stamp)) else journey
  prove all.has(other) and other.is_stamped_at(visit.desk, stamp)
  sits_through_no_own_stamp(journey, visit, stamp, log)
  prove other.folder != journey.folder
  prove journeys.is_scanned(log, other.folder, visit.desk, :stamp, stamp)
}

proof fn sits_through_no_own_stamp(
  journey: Journey,
  visit: journeys.Visit,
  stamp: Moment,
  log: [Scan],
) {
  require journey.is_true_to(log), journey.is_complete(), journey.visits.has(visit)
  require sits_through(visit, stamp)
  claim not journey.is_stamped_at(visit.desk, stamp)

  prove every j in 0..journey.visits.size {
    every i in 0..j { journey.visits[i].until <= journey.visits[j].arrived }
  }
}

proof fn legs_of_joined(folder: Text, legs: [Leg], more: [Leg], owner: Text) {
  require every leg in more { leg.visit.folder == owner }
  claim identical(
    legs_of(folder, legs + more),
    if folder == owner { legs_of(folder, legs) + more } else { legs_of(folder, legs) },
  )
}

proof fn has_a_leg(scan: Scan, journey: Journey, legs: [Leg]) {
  require journey.explains(scan), journey.is_complete()
  require are_legs_of(legs_of(journey.folder, legs), journey)
  claim any leg in legs { leg.visit.folder == scan.folder and leg.visit.explains(scan) }

  own = legs_of(journey.folder, legs)
  i = journey.visits.find_where(visit => visit.explains(scan)) else 0
  prove own[i].visit == journey.visits[i] and legs.has(own[i])
}
