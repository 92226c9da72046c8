part of desks

spec fn listed<T: Copy>(by_desk: Map<Text, List<T>>, name: Text) -> [T] {
  by_desk.get(name) else []
}

pub proof fn stamp_has_a_journey(desk: Text, all: [Journey], time: Moment) {
  claim stamps_at(desk, all).has(time) == any journey in all { journey.is_stamped_at(desk, time) }
}

pub spec fn Desk.has_its_stamps(self) -> Bool {
  every visit in @visits {
    if visit.ending is :stamped { @stamps.has(visit.until) }
  }
}

pub proof fn stamps_are_kept(name: Text, desk: Desk, all: [Journey]) {
  require is_permutation(desk.visits, visits_at(name, all))
  require is_permutation(desk.stamps, stamps_at(name, all))
  claim desk.has_its_stamps()

  prove every visit in visits_at(name, all) {
    if visit.ending is :stamped { stamps_at(name, all).has(visit.until) }
  } by {
    stamp_has_a_journey(name, all, visit.until)
  }
}
