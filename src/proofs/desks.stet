part of desks

spec fn listed<T: Copy>(by_desk: Map<Text, List<T>>, name: Text) -> [T] {
  by_desk.get(name) else []
}

pub proof fn stamp_has_a_journey(desk: Text, all: [Journey], time: Moment) {
  claim stamps_at(desk, all).has(time) == any journey in all { journey.is_stamped_at(desk, time) }
}
