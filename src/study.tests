// Compares a study with a slow model, which never sees the scans. It knows where each folder really
// was, and watches the town hall a minute at a time.
import random
import ./choices { Habit }
import ./fixtures { at, entry, stamp }
import ./scans { Urgency }

const max_pause = 3
const miss_window = 2

data Stay { folder: Text, desk: Text, urgency: Urgency, sent: Int, arrived: Int, stamped: Int? }

// The times are close together, so that many of them tie. Only a folder's last stay is unstamped,
// and its trips take a minute or more, since otherwise the scans may not tell its route.
fn invent_stays(edit rng: random.Rng) -> List<Stay> {
  var stays = List<Stay>()
  for number in 0..1 + rng.below(10) {
    urgency = Urgency.all[rng.below(4)]
    var sent = rng.below(20)
    for step in 0..1 + rng.below(3) {
      arrived = if step == 0 { sent } else { sent + 1 + rng.below(4) }
      stamped: Int? = if rng.below(8) == 0 { none } else { arrived + rng.below(15) }
      stays.push(Stay {
        folder: "F{number}",
        desk: "D{rng.below(2)}",
        urgency,
        sent,
        arrived,
        stamped,
      })

      sent = stamped else break
    }
  }

  stays
}

fn study_of(stays: [Stay], edit rng: random.Rng) -> Study {
  var log = List<Scan>()
  for stay in stays {
    log.push(entry(stay.arrived, stay.folder, stay.desk, stay.urgency))
    if stay.stamped is some(minute) { log.push(stamp(minute, stay.folder, stay.desk)) }
  }

  rng.shuffle(edit log)
  Study(log, Thresholds { max_pause, miss_window, min_choices: 1 })
}

fn has_stamp(stays: [Stay], desk: Str, minute: Int) -> Bool {
  stays.any(stay => stay.desk == desk and stay.stamped == minute)
}

fn ends_sitting(stays: [Stay], desk: Str, minute: Int) -> Bool {
  has_stamp(stays, desk, minute)
    and every pause in 1..=max_pause { not has_stamp(stays, desk, minute + pause) }
}

fn model_wait(stay: Stay, stays: [Stay]) -> waits.Wait {
  log_end = stays.map(other => other.stamped else other.arrived).max() else panic("it has a stay")
  var wait = waits.Wait { courier: 0, for_sitting: 0, passed_over: 0 }, is_passed = false
  for minute in stay.sent..(stay.stamped else log_end) {
    if minute > stay.arrived and has_stamp(stays, stay.desk, minute) { is_passed = true }
    if minute < stay.arrived {
      wait.courier += 1
    } else if is_passed {
      wait.passed_over += 1
    } else {
      wait.for_sitting += 1
    }
  }

  wait
}

fn model_missed_by(stay: Stay, stays: [Stay]) -> Int? {
  for late in 0..=miss_window {
    if not ends_sitting(stays, stay.desk, stay.arrived - late) { continue }
    if model_wait(stay, stays).for_sitting > late { return late }
  }

  none
}

fn prefers(habit: Habit, one: Stay, other: Stay) -> Bool {
  match habit {
    :oldest => one.arrived < other.arrived
    :newest => one.arrived > other.arrived
    :urgent => Int(one.urgency) > Int(other.urgency)
  }
}

fn is_alternative(stay: Stay, stays: [Stay], minute: Int) -> Bool {
  if stay.arrived >= minute { return false }
  if stay.stamped is some(later) { return minute < later }

  not any earlier in stay.arrived + 1..minute { ends_sitting(stays, stay.desk, earlier) }
}

// Returns the number of real choices, and how many followed the habit.
fn model_choices(stays: [Stay], desk: Str, habit: Habit) -> (Int, Int) {
  here = stays.filter(stay => stay.desk == desk)
  var real = 0, followed = 0
  for minute in Set.of(here.filter_map(stay => stay.stamped)) {
    taken = here.filter(stay => stay.stamped == minute)
    left = here.filter(stay => is_alternative(stay, stays, minute))
    pile = taken + left
    if left.is_empty() or not pile.any(one => pile.any(other => prefers(habit, one, other))) {
      continue
    }

    real += 1
    if not left.any(one => taken.any(other => prefers(habit, one, other))) { followed += 1 }
  }

  (real, followed)
}

test "every wait matches the model's" (seed: u32) {
  var rng = random.new(seed)
  stays = invent_stays(edit rng)
  expect study_of(stays, edit rng).legs.map(leg => (leg.visit.folder, leg.wait, leg.missed_by))
    == stays.map(stay => (stay.folder, model_wait(stay, stays), model_missed_by(stay, stays)))
}

test "every desk's choices match the model's" (seed: u32, habit: Habit) {
  var rng = random.new(seed)
  stays = invent_stays(edit rng)
  found = study_of(stays, edit rng)
  for name, desk in found.desks {
    seen = habits.evidence(choices.made_at(desk), habit)
    expect (seen.choices, seen.followed) == model_choices(stays, name, habit)
  }
}

test "every pile matches the model's" (seed: u32) {
  var rng = random.new(seed)
  stays = invent_stays(edit rng)
  found = study_of(stays, edit rng)
  for name, desk in found.desks {
    var pile = List<Text>()
    here = stays.filter(stay => stay.desk == name)
    for minute in 0..80 {
      for stay in here {
        if stay.arrived == minute { pile.push(stay.folder) }
        if stay.stamped == minute { pile.retain(folder => folder != stay.folder) }
      }

      expect desk.pile_at(at(minute)).map(visit => visit.folder) == pile
    }
  }
}
