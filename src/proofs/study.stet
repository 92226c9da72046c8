part of study

proof fn passed_only_by_another(
  leg: Leg,
  journey: Journey,
  all: [Journey],
  desk: Desk,
  log: [Scan],
  miss_window: Minutes,
) {
  require all.has(journey), all.all_distinct(other => other.folder)
  require every other in all { other.is_true_to(log) }
  require journey.is_complete(), journey.visits.has(leg.visit)
  require is_permutation(desk.stamps, desks.stamps_at(leg.visit.desk, all))
  require leg.is_right_for(desk, miss_window)
  claim is_passed_by_another(leg, log)

  visit = leg.visit
  if leg.wait.passed_over == 0 and leg.times_passed == 0 { return }

  stamp = desk.stamps.first_where(
    time => sits_through(visit, time) and leg.wait.passed_over == minutes_between(time, visit.until)
  ) else visit.arrived
  prove sits_through(visit, stamp) and desks.stamps_at(visit.desk, all).has(stamp)
  desks.stamp_has_a_journey(visit.desk, all, stamp)
  other = all.first_where(each => each.is_stamped_at(visit.desk, stamp)) else journey
  prove all.has(other) and other.is_stamped_at(visit.desk, stamp)
  sits_through_no_own_stamp(journey, visit, stamp, log)
  prove other.folder != journey.folder
  prove journeys.is_scanned(log, other.folder, visit.desk, :stamp, stamp)
}

proof fn sits_through_no_own_stamp(
  journey: Journey,
  visit: journeys.Visit,
  stamp: Moment,
  log: [Scan],
) {
  require journey.is_true_to(log), journey.is_complete(), journey.visits.has(visit)
  require sits_through(visit, stamp)
  claim not journey.is_stamped_at(visit.desk, stamp)

  prove every j in 0..journey.visits.size {
    every i in 0..j { journey.visits[i].until <= journey.visits[j].arrived }
  }
}
