import random
import ./fixtures { Row, entry, out, stamp, stay, still_in_tray, taken_out }

test "entries are paired with stamps, even when a folder comes back" {
  log = [
    entry(0, "F", "A"),
    stamp(5, "F", "A"),
    entry(9, "F", "B"),
    stamp(20, "F", "B"),
    entry(30, "F", "A"),
    stamp(31, "F", "A"),
  ]
  visits: List<Visit> = [stay(0, 5), stay(9, 20, desk: "B"), stay(30, 31)]
  expect rebuild(log) == [Journey { folder: "F", visits, unpaired: [] }]
  expect rebuild([]) == []
}

test "an unstamped folder stays until the log ends" {
  journeys = rebuild([entry(50, "G", "B"), entry(0, "F", "A")])
  expect journeys[0].visits == [still_in_tray(stay(0, 50))]
  expect journeys[0].is_complete()
}

test "the first of two repeated scans counts" {
  log = [entry(0, "F", "A"), entry(1, "F", "A"), stamp(5, "F", "A"), stamp(6, "F", "A")]
  expect rebuild(log) == [Journey { folder: "F", visits: [stay(0, 5)], unpaired: [] }]
}

test "a second stamp that comes much later isn't dropped as a repeat" {
  log = [entry(0, "F", "A"), stamp(5, "F", "A"), stamp(10, "F", "A"), stamp(11, "F", "A")]
  expect rebuild(log)[0].unpaired == [Unpaired(stamp(11, "F", "A"))]
}

test "a missed scan leaves its other half unpaired" {
  no_stamp = rebuild([entry(0, "F", "B"), entry(9, "F", "A"), stamp(20, "F", "A")])
  expect no_stamp
    == [Journey { folder: "F", visits: [stay(9, 20)], unpaired: [Unpaired(entry(0, "F", "B"))] }]
  expect rebuild([stamp(5, "F", "A")])[0].unpaired == [Unpaired(stamp(5, "F", "A"))]

  both: List<Scan> = [entry(0, "F", "A"), stamp(5, "F", "B")]
  expect rebuild(both)
    == [Journey { folder: "F", visits: [], unpaired: both.map(scan => Unpaired(scan)) }]
}

test "a folder can pass several desks in one minute" {
  log = [
    entry(5, "F", "A"),
    stamp(5, "F", "B"),
    entry(5, "F", "B"),
    stamp(5, "F", "C"),
    entry(0, "F", "C"),
    stamp(9, "F", "A"),
  ]
  expect rebuild(log)[0].visits == [stay(0, 5, desk: "C"), stay(5, 5, desk: "B"), stay(5, 9)]
}

test "a folder can go straight back into the same tray" {
  log = [entry(0, "F", "A"), entry(5, "F", "A"), stamp(5, "F", "A"), stamp(9, "F", "A")]
  expect rebuild(log)[0].visits == [stay(0, 5), stay(5, 9)]
}

test "an entry that's repeated as the folder is stamped isn't another visit" {
  log = [entry(0, "F", "A"), entry(1, "F", "A"), stamp(1, "F", "A")]
  expect rebuild(log + [entry(999, "G", "B")])[0].visits == [stay(0, 1)]
  expect rebuild(log + [entry(9, "F", "B")])[0].is_complete()
}

fn may_be_back(log: [Scan]) -> Bool { rebuild(log)[0].may_be_back }

test "a folder may be back if it's scanned in as it leaves, and then never again" {
  exit = each(stamp(5, "F", "A"), out(5, "F", "A"))
  log: List<Scan> = [entry(0, "F", "A"), exit, entry(5, "F", "A")]
  expect may_be_back(log)
  expect may_be_back(log + [entry(5, "F", "B"), stamp(5, "F", "B")])

  expect not may_be_back(log + [stamp(99, "F", "A")])
  expect not may_be_back(log + [entry(9, "F", "B"), stamp(9, "F", "B")])
  expect not may_be_back(log + [entry(5, "F", "B")])   // It's in that tray.
  expect not may_be_back(log + [stamp(-9, "F", "B")])  // It has a missed scan.
}

test "a folder that's stamped on the spot wasn't already in that tray" {
  on_the_spot: List<Scan> = [entry(5, "F", "A"), stamp(5, "F", "A")]
  expect not may_be_back(on_the_spot.repeat(each(1, 2)))
  expect not may_be_back([entry(0, "F", "A"), stamp(4, "F", "A")] + on_the_spot)
}

test "a scan from another desk at the same instant doesn't break a visit" {
  other = each("A", "C")
  stray = each(entry(0, "F", other), stamp(5, "F", other))
  expect rebuild([entry(0, "F", "B"), stamp(5, "F", "B"), stray])
    == [Journey { folder: "F", visits: [stay(0, 5, desk: "B")], unpaired: [Unpaired(stray)] }]
}

test "a folder that's scanned into two trays at once is in the one that stamps it" {
  log = [entry(0, "F", "B"), entry(5, "F", "B"), entry(5, "F", each("A", "C")), stamp(9, "F", "B")]
  expect rebuild(log)[0].visits == [stay(5, 9, desk: "B")]
}

test "an out ends a visit, and the next entry begins another" {
  desk = each("A", "B")
  log = [entry(0, "F", "A"), out(5, "F", "A"), entry(9, "F", desk), stamp(20, "F", desk)]
  expect_journey(log, [taken_out(stay(0, 5)), stay(9, 20, desk: desk)])
}

test "an out can be a double of a stamp or an out, but a stamp is never a double of an out" {
  stamped: List<Scan> = [entry(0, "F", "A"), stamp(5, "F", "A")]
  expect_journey(stamped + [out(10, "F", "A")], [stay(0, 5)])
  expect_journey(stamped + [out(11, "F", "A")], [stay(0, 5)], [out(11, "F", "A")])

  withdrawn: List<Scan> = [entry(0, "F", "A"), out(5, "F", "A")]
  late = each(out(11, "F", "A"), stamp(6, "F", "A"))
  expect_journey(withdrawn + [out(10, "F", "A")], [taken_out(stay(0, 5))])
  expect_journey(withdrawn + [late], [taken_out(stay(0, 5))], [late])
}

test "a folder keeps its urgency until a scan changes it" {
  log = [
    entry(0, "F", "A"),
    stamp(1, "F", "A"),
    entry(2, "F", "B", :urgent),
    stamp(3, "F", "B"),
    entry(4, "F", "C"),
    stamp(5, "F", "C"),
    entry(6, "F", "D", :low),
  ]
  expect rebuild(log)[0].visits.map(visit => visit.urgency) == [:normal, :urgent, :urgent, :low]
}

test "a folder in a tray keeps the urgency that it entered with" {
  log = [
    entry(0, "F", "A", :low),
    entry(1, "F", "A", :high),
    stamp(2, "F", "A"),
    entry(3, "F", "B"),
  ]
  expect rebuild(log)[0].visits.map(visit => visit.urgency) == [:low, :high]
}

test "the most urgent wins when scans at one instant disagree" {
  log = [entry(0, "F", "A", :low), entry(0, "F", "A", :urgent), entry(0, "F", "A", :high)]
  expect rebuild(log)[0].visits.map(visit => visit.urgency) == [:urgent]
}

// The rows are squeezed into six instants, since pairing is hardest where scans tie.
fn scans_of(rows: [Row]) -> List<Scan> {
  rows.map(row => Scan {
    ..entry(row.minute % 6, row.folder.name, row.desk.name, row.urgency),
    event: row.event,
  })
}

test "the order of the rows makes no difference" (rows: List<Row>, seed: u32) {
  var shuffled = scans_of(rows), rng = random.new(seed)
  rng.shuffle(edit shuffled)
  expect rebuild(shuffled) == rebuild(scans_of(rows))
}

test "every folder has a visit or a missed scan" (rows: List<Row>) {
  journeys = rebuild(scans_of(rows))
  expect Set.of(journeys.map(journey => journey.folder))
    == Set.of(scans_of(rows).map(scan => scan.folder))
  expect journeys.all(journey => journey.visits.size + journey.unpaired.size > 0)
}

test "an out is ignored if its desk stamps the folder at that instant" (rows: List<Row>) {
  log = scans_of(rows)
  outs = log.filter(scan => scan.event is :stamp).map(scan => Scan { ..scan, event: :out })
  expect rebuild(outs + log) == rebuild(log)
}

test "just the finished folders whose last scans repeat an entry may be back" (rows: List<Row>) {
  log = scans_of(rows)
  for journey in rebuild(log) {
    own = log.filter(scan => scan.folder == journey.folder)
    last = own.filter(scan => own.all(other => other.time <= scan.time))
    has_entered_again = last.any(scan => {
      scan.event is :entry
        and journey.visits.any(
          visit => visit.desk == scan.desk and visit.arrived < scan.time <= visit.until
        )
    })

    is_finished = journey.is_complete() and not journey.visits.any(visit => visit.is_open())
    expect journey.may_be_back == (is_finished and has_entered_again)
  }
}

fn out_for_stamp(event: Event) -> Event {
  if event is :stamp { :out } else { event }
}

test "outs are paired just as stamps are" (rows: List<Row>) {
  stamps = scans_of(rows).filter(scan => scan.event is not :out)
  outs = stamps.map(scan => Scan { ..scan, event: out_for_stamp(scan.event) })
  expect rebuild(outs) == rebuild(stamps).map(journey => Journey {
    ..journey,
    visits: journey.visits.map(visit => if visit.is_open() { visit } else { taken_out(visit) }),
    unpaired: journey.unpaired.map(half => Unpaired { ..half, event: out_for_stamp(half.event) }),
  })
}

// A folder's real route is drawn, and has to be recovered from its scans, however they tie.
type Office = a | b | c | d | e
data Step { desk: Office, is_trip_instant: Bool, is_stay_instant: Bool, is_taken_out: Bool }

// A step that would give a desk two entries or two exits at one instant is skipped, since those
// are the scans of a double scan.
fn route_of(steps: [Step]) -> List<Visit> {
  var route = List<Visit>(), sent = 0
  for step in steps.first_items(6) {
    arrived = if step.is_trip_instant { sent } else { sent + 3 }
    stamped = if step.is_stay_instant { arrived } else { arrived + 9 }
    visit = stay(arrived, stamped, desk: step.desk.name)
    same_desk = route.filter(other => other.desk == visit.desk)
    if same_desk.any(other => other.arrived == visit.arrived or other.until == visit.until) {
      continue
    }

    route.push(if step.is_taken_out { taken_out(visit) } else { visit })
    sent = stamped
  }

  route
}

fn entry_of(visit: Visit) -> Scan { Scan { ..entry(0, "F", visit.desk), time: visit.arrived } }

fn exit_of(visit: Visit) -> Scan {
  Scan {
    ..entry_of(visit),
    time: visit.until,
    event: if visit.is_stamped() { :stamp } else { :out },
  }
}

fn log_of(route: [Visit]) -> List<Scan> { route.map(entry_of) + route.map(exit_of) }

// No scan tells the order of desks that a folder passed in one instant.
fn in_any_order(visits: [Visit]) -> Set<(Text, Moment, Moment, Ending)> {
  Set.of(visits.map(visit => (visit.desk, visit.arrived, visit.until, visit.ending)))
}

fn expect_journey(log: [Scan], visits: [Visit], unpaired: [Scan] = []) {
  journey = rebuild(log)[0]
  expect journey.unpaired == unpaired.map(scan => Unpaired(scan))
  expect journey.visits.size == visits.size and in_any_order(journey.visits) == in_any_order(visits)
}

test "a route is recovered from its scans" (first: Step, rest: List<Step>) {
  route = route_of([first] + rest)
  expect_journey(log_of(route), route)
}

test "a folder that ends its route by going straight back never vanishes unnoticed" (
  first: Step,
  rest: List<Step>,
) {
  route = route_of([first] + rest)
  end = route[route.size - 1].until
  expect not may_be_back(log_of(route))
  if route.first_where(visit => visit.arrived < end and visit.until == end) is some(left) {
    expect may_be_back(log_of(route) + [Scan { ..entry_of(left), time: end }])
  }
}

// At a desk that's visited twice, a slip can give the very scans of another route.
fn route_with_no_return(steps: [Step]) -> List<Visit> {
  route_of(steps.group_by(step => step.desk).map((_, own) => own[0]))
}

test "a double scan never changes a route" (steps: List<Step>) {
  route = route_with_no_return(steps)
  for i, visit in route {
    moved_on = route.get(i + 1)?.arrived else visit.until + 5m
    for time in [visit.arrived, visit.until] {
      expect_journey(log_of(route) + [Scan { ..entry_of(visit), time }], route)
    }

    for time in [visit.until, moved_on] {
      expect_journey(log_of(route) + [Scan { ..exit_of(visit), time }], route)
    }
  }
}

test "a missed scan costs a route only its own visit" (steps: List<Step>) {
  route = route_with_no_return(steps)
  for visit in route {
    others = route.filter(other => other != visit)
    expect_journey(log_of(others) + [exit_of(visit)], others, [exit_of(visit)])

    // With no later scan, the folder may as well still be in this tray.
    if others.any(other => other.until > visit.arrived) {
      expect_journey(log_of(others) + [entry_of(visit)], others, [entry_of(visit)])
    }
  }
}
