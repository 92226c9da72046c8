// Compares a study with a slow model, which never sees the scans. It knows where each folder really
// was and which scans were missed, and watches the town hall a tick at a time.
import random
import ./choices { Choice, Habit }
import ./fixtures { entry, stamp }
import ./scans { Event, Urgency }
import ./sittings

const ticks_per_minute = 3

fn moment(tick: Int) -> Moment { Moment.from_seconds(tick * 60 / ticks_per_minute) }
fn minute_of(tick: Int) -> Int { tick / ticks_per_minute }

// Its times are ticks. It ends with `exit`, a stamp or an out, if the folder leaves at all. `sent`
// is when a courier took it, and `back` is when it returned from being out.
// `missed` is a scan that wasn't made, and `repeats` were made a second time.
data Stay {
  folder: Text,
  desk: Text,
  urgency: Urgency,
  sent: Int,
  arrived: Int,
  left_at: Int?,
  exit: Event,
  back: Int? = none,
  missed: Event? = none,
  repeats: List<(Event, Int)> = [],
}

fn Stay.seen_exit(self) -> Int? {
  if @missed == @exit { none } else { @left_at }
}

fn Stay.seen_stamp(self) -> Int? {
  if @exit is :stamp { @seen_exit() } else { none }
}

data Hall { stays: List<Stay>, max_pause: Int, miss_window: Int, stuck_after: Int }

// The times are close together, so that many of them tie, and in half of the halls they're whole
// minutes. Half have scanners that never slip, and half never take a folder out.
fn invent_hall(edit rng: random.Rng) -> Hall {
  stride = if rng.below(2) == 0 { ticks_per_minute } else { 1 }
  has_slips = rng.below(2) == 0
  has_outs = rng.below(2) == 0
  var stays = List<Stay>()
  for number in 0..1 + rng.below(10) {
    var route = invent_route("F{number}", stride, has_outs, edit rng)
    if has_slips { add_slips(edit route, has_outs, edit rng) }
    stays += route
  }

  Hall { stays, max_pause: rng.below(5), miss_window: rng.below(7), stuck_after: 1 + rng.below(3) }
}

// Only a folder's last stay has no exit, and its trips take some time, since otherwise the scans
// may not tell its route.
fn invent_route(folder: Str, stride: Int, has_outs: Bool, edit rng: random.Rng) -> List<Stay> {
  steps_per_minute = ticks_per_minute / stride
  urgency = Urgency.all[rng.below(4)]
  var route = List<Stay>(), sent = stride * rng.below(20 * steps_per_minute)
  for step in 0..1 + rng.below(3) {
    arrived = if step == 0 { sent } else { sent + stride * (1 + rng.below(4 * steps_per_minute)) }
    length = stride * rng.below(15 * steps_per_minute)
    left_at: Int? = if rng.below(8) == 0 { none } else { arrived + length }
    exit: Event = if has_outs and rng.below(3) == 0 { :out } else { :stamp }
    if edit route.last() is some(before) and before.exit is :out {
      before.back = arrived
      sent = arrived
    }

    route.push(Stay { folder, desk: "D{rng.below(2)}", urgency, sent, arrived, left_at, exit })
    sent = left_at else break
  }

  route
}

// A scan is only missed where the folder changes desks. Between two stays at one desk, the log
// would be that of a single stay with a double scan.
fn add_slips(edit route: List<Stay>, has_outs: Bool, edit rng: random.Rng) {
  for i in 0..route.size {
    is_from_elsewhere = i == 0 or route[i - 1].desk != route[i].desk
    is_sent_elsewhere = i + 1 < route.size and route[i + 1].desk != route[i].desk
    next_arrival = route.get(i + 1)?.arrived
    edit stay = route[i]
    match rng.below(8) {
      0 if is_from_elsewhere and stay.left_at is not none => stay.missed = :entry
      1 if is_sent_elsewhere => stay.missed = stay.exit
      else => {}
    }

    if stay.missed is not some(:entry) and rng.below(3) == 0 {
      length = (stay.left_at else stay.arrived + 30) - stay.arrived
      stay.repeats.push((:entry, stay.arrived + rng.below(max(length, 1))))
    }

    if stay.seen_exit() is some(tick) and rng.below(3) == 0 {
      too_late = next_arrival else tick + 5 * ticks_per_minute + 1
      event: Event = if has_outs and rng.below(2) == 0 { :out } else { stay.exit }
      stay.repeats.push((event, tick + rng.below(too_late - tick)))
    } else if next_arrival is none and stay.missed is none and rng.below(3) == 0 {
      // It's scanned in again just as it leaves for good.
      if stay.left_at is some(tick) { stay.repeats.push((:entry, tick)) }
    }
  }
}

fn Stay.scans_made(self) -> List<(Event, Int)> {
  var made = copy @repeats
  if @missed is not some(:entry) { made.push((:entry, @arrived)) }
  if @seen_exit() is some(tick) { made.push((@exit, tick)) }
  made
}

// Returns an invented hall, and the study of its shuffled scans.
fn studied_hall(seed: u32) -> (Hall, Study) {
  var rng = random.new(seed), log = List<Scan>()
  hall = invent_hall(edit rng)
  for stay in hall.stays {
    for (event, tick) in stay.scans_made() {
      log.push(Scan { ..entry(0, stay.folder, stay.desk, stay.urgency), event, time: moment(tick) })
    }
  }

  rng.shuffle(edit log)
  settings = Settings {
    max_pause: hall.max_pause,
    miss_window: hall.miss_window,
    min_choices: 1,
    stuck_after: hall.stuck_after,
  }

  (hall, Study(Log { scans: log }, settings))
}

fn Hall.log_end(self) -> Int {
  @stays.flat_map(stay => stay.scans_made()).map(((_, tick)) => tick).max()
    else panic("it has a stay")
}

// The stays of the folders that had no scan missed.
fn Hall.counted_stays(self) -> List<Stay> {
  @stays.filter(stay => @stays.all(other => other.folder != stay.folder or other.missed is none))
}

// The stays at a desk that had both of their own scans made.
fn Hall.piled_stays(self, desk: Str) -> List<Stay> {
  @stays.filter(stay => stay.desk == desk and stay.missed is none)
}

fn Hall.stamps(self, desk: Str) -> List<Int> {
  @stays.filter(stay => stay.desk == desk).filter_map(stay => stay.seen_stamp())
}

// The ticks of a desk's stamps that no other soon follows, in order.
fn Hall.sitting_ends(self, desk: Str) -> List<Int> {
  ticks = @stamps(desk)
  Set.of(ticks).keys().sorted().filter(tick => {
    ticks.all(other => other <= tick or minute_of(other) - minute_of(tick) > @max_pause)
  })
}

// Each minute goes to whatever the folder was waiting for as the clock turned over.
fn model_wait(stay: Stay, hall: Hall) -> waits.Wait {
  stamps = hall.stamps(stay.desk)
  var wait = waits.Wait { courier: 0, for_sitting: 0, passed_over: 0, on_hold: 0 }
  var is_passed = false
  for tick in stay.sent..(stay.back else stay.left_at else hall.log_end()) {
    if tick > stay.arrived and stamps.has(tick) { is_passed = true }
    if minute_of(tick + 1) == minute_of(tick) { continue }

    if tick < stay.arrived {
      wait.courier += 1
    } else if stay.left_at is some(left) and tick >= left {
      wait.on_hold += 1
    } else if is_passed {
      wait.passed_over += 1
    } else {
      wait.for_sitting += 1
    }
  }

  wait
}

fn model_times_passed(stay: Stay, hall: Hall) -> Int {
  hall.stays.count(other => {
    other.folder != stay.folder
      and other.desk == stay.desk
      and other.seen_stamp() is some(tick)
      and stay.arrived < tick < (stay.left_at else Int.max_value())
  })
}

fn model_missed_by(stay: Stay, hall: Hall) -> Int? {
  latest = try hall.stamps(stay.desk).filter(tick => tick <= stay.arrived).max()
  if not hall.sitting_ends(stay.desk).has(latest) { return none }
  if minute_of(hall.log_end()) - minute_of(latest) <= hall.max_pause { return none }

  late = minute_of(stay.arrived) - minute_of(latest)
  if late <= hall.miss_window and model_wait(stay, hall).for_sitting > late { late } else { none }
}

fn prefers(habit: Habit, one: Stay, other: Stay) -> Bool {
  match habit {
    :oldest => minute_of(one.arrived) < minute_of(other.arrived)
    :newest => minute_of(one.arrived) > minute_of(other.arrived)
    :urgent => Int(one.urgency) > Int(other.urgency)
  }
}

// Returns the number of real choices, and how many followed the habit.
fn model_choices(hall: Hall, desk: Str, habit: Habit) -> (Int, Int) {
  var counted = hall.piled_stays(desk), real = 0, followed = 0
  for tick in 0..=hall.log_end() {
    taken = counted.filter(stay => stay.seen_stamp() == tick and stay.arrived != tick)
    left = counted.filter(stay => stay.arrived < tick < (stay.left_at else Int.max_value()))
    if taken.is_empty() or left.is_empty() { continue }

    pile = taken + left
    if pile.any(one => pile.any(other => prefers(habit, one, other))) {
      real += 1
      if not left.any(one => taken.any(other => prefers(habit, one, other))) { followed += 1 }
    }

    overtaken =
      left.filter(one => taken.any(other => minute_of(one.arrived) < minute_of(other.arrived)))
    if overtaken.min_by(stay => (-Int(stay.urgency), stay.arrived, stay.folder[..]))
        is some(aside) {
      counted.retain(stay => stay != aside)
    }
  }

  (real, followed)
}

// Returns the habit that a desk comes closest to, if any was followed often enough. The rule
// takes "by chance" as it's printed, so that comes from the program's own choices.
fn model_leaning(hall: Hall, desk: Str, made: [Choice], min_choices: Int) -> habits.Leaning? {
  counted = Habit.all.map(habit => {
    (real, followed) = model_choices(hall, desk, habit)
    habits.Leaning { habit, followed, choices: real }
  })

  counted
    .filter(one => one.choices >= min_choices and share_of(one) >= 2.0 / 3.0)
    .filter(one => beats_chance(one, habits.evidence(made, one.habit).shown_chance()))
    .sorted_by(one => -share_of(one))
    .first()
}

// The margin is far less than a tenth, and only lets exactly a third pass in floating point.
fn beats_chance(one: habits.Leaning, printed: Str) -> Bool {
  chance = printed.to_float() else panic("it's a number")
  F64(one.followed) > chance
    and F64(one.followed) + 1e-9 >= chance + (F64(one.choices) - chance) / 3.0
}

fn share_of(one: habits.Leaning) -> F64 { F64(one.followed) / F64(one.choices) }

// The folders in a tray once every scan up to a tick was made.
fn model_pile(hall: Hall, desk: Str, until: Int) -> List<Text> {
  here = hall.piled_stays(desk)
  var pile = List<Text>()
  for tick in 0..=until {
    for stay in here {
      if stay.arrived == tick { pile.push(stay.folder) }
      if stay.left_at == tick { pile.retain(folder => folder != stay.folder) }
    }
  }

  pile
}

// Returns the sittings that count, or none if the folder isn't stuck.
fn model_stuck(stay: Stay, hall: Hall) -> Int? {
  if stay.left_at is not none { return none }

  ends = hall.sitting_ends(stay.desk)
  later = hall.piled_stays(stay.desk).filter(other => prefers(:newest, other, stay))
  ahead = Set.of(later.filter_map(other => {
    tick = try other.seen_stamp()
    ends.find_where(end => tick <= end)
  }))

  if ahead.size >= hall.stuck_after { ahead.size } else { none }
}

test "every wait matches the model's" (seed: u32) {
  (hall, found) = studied_hall(seed)
  expect found.legs.map(leg => (leg.visit.folder, leg.wait, leg.times_passed, leg.missed_by))
    == hall.counted_stays().map(
      stay => (
        stay.folder,
        model_wait(stay, hall),
        model_times_passed(stay, hall),
        model_missed_by(stay, hall),
      )
    )
}

test "every missed scan is reported, and no double scan is" (seed: u32) {
  (hall, found) = studied_hall(seed)
  reported = found.incomplete.flat_map(journey => {
    journey.unpaired.map(scan => (journey.folder, scan.desk, scan.event, scan.time))
  })

  expect reported == hall.stays.filter_map(stay => match try stay.missed {
    :entry => (stay.folder, stay.desk, stay.exit, moment(try stay.left_at))
    :stamp | :out => (stay.folder, stay.desk, Event.entry, moment(stay.arrived))
  })
}

test "every sitting matches the model's" (seed: u32) {
  (hall, found) = studied_hall(seed)
  expect found.desks.keys() == Set.of(hall.stays.map(stay => stay.desk)).keys().sorted()
  for name, desk in found.desks {
    ends = hall.sitting_ends(name)
    sizes = desk.pile_sizes()
    expect desk.sittings.size == ends.size
    for i, last in ends {
      own = hall.stamps(name).filter(tick => tick <= last and (i == 0 or ends[i - 1] < tick))
      first = own.min() else panic("it has its last stamp")
      expect desk.sittings[i]
        == sittings.Sitting { first: moment(first), last: moment(last), stamps: own.size }
      expect (sizes[i].before, sizes[i].after)
        == (model_pile(hall, name, first - 1).size, model_pile(hall, name, last).size)
    }
  }
}

test "every desk's choices match the model's" (seed: u32, habit: Habit) {
  (hall, found) = studied_hall(seed)
  for name, desk in found.desks {
    seen = habits.evidence(choices.made_at(desk), habit)
    expect (seen.choices, seen.followed) == model_choices(hall, name, habit)
  }
}

test "every desk's leaning matches the model's" (seed: u32) {
  (hall, found) = studied_hall(seed)
  for name, desk in found.desks {
    made = choices.made_at(desk)
    for min_choices in 1..=4 {
      var expected = habits.verdict(made, min_choices)
      if expected is :no_clear_habit | :too_few_choices
          and model_leaning(hall, name, made, min_choices) is some(closest) {
        expected = :leans(closest)
      }

      expect habits.shown_verdict(made, min_choices, with_leanings: true) == expected
    }
  }
}

test "every pile matches the model's" (seed: u32) {
  (hall, found) = studied_hall(seed)
  for name, desk in found.desks {
    for tick in 0..=hall.log_end() + 1 {
      expect desk.pile_at(moment(tick)).map(visit => visit.folder) == model_pile(hall, name, tick)
    }
  }
}

test "the stuck folders match the model's" (seed: u32) {
  (hall, found) = studied_hall(seed)
  expect found.stuck.map(one => (one.visit.folder, one.visit.desk, one.sittings))
    == hall.counted_stays()
      .filter_map(stay => (stay.folder, stay.desk, try model_stuck(stay, hall)))
}

test "the folders that may be back match the model's" (seed: u32) {
  (hall, found) = studied_hall(seed)
  doubtful = hall.counted_stays().filter(stay => {
    stay.left_at is some(tick) and stay.arrived < tick and stay.repeats.has((:entry, tick))
  })

  expect found.slips.may_be_back == doubtful.map(stay => stay.folder)
}
