import ./fixtures { Minute, at, desk_with, stay, still_in_tray, taken_out }
import ./scans { Urgency }

// Describes each choice, with its chance in percent.
fn judged(habit: Habit, visits: [Visit]) -> Text {
  made_at(desk_with(visits)).map(choice => describe(choice.trial(habit))).join(", ")
}

fn describe(outcome: Trial?) -> Text {
  trial = outcome else return "no choice"
  verb = if trial.is_followed { "followed" } else { "broke" }
  "{verb} {(trial.chance * 100.0).to_fixed(0)}"
}

test "each stamp is judged against the pile at that time" {
  visits = [stay(0, 10), stay(1, 12), stay(2, 11, :urgent)]
  expect judged(:oldest, visits) == "followed 33, broke 50"
  expect judged(:newest, visits) == "broke 33, followed 50"
  expect judged(:urgent, visits) == "broke 33, followed 50"
}

test "folders that are alike, alone or all stamped at once offer no choice" {
  habit = each(Habit.all)
  expect judged(habit, [stay(0, 10), stay(0, 11)]) == "no choice, no choice"
  expect judged(habit, [stay(0, 10), stay(10, 11, :urgent)]) == "no choice, no choice"
  expect judged(habit, [stay(0, 10), stay(1, 10, :urgent)]) == "no choice"
}

test "a folder that's never stamped is evidence until it's set aside" {
  lying = still_in_tray(stay(0, 99))
  visits = [lying, stay(5, 10), stay(11, 12), stay(50, 60)]
  expect judged(:oldest, visits) == "broke 50, no choice, no choice"
  expect judged(:urgent, [lying, stay(0, 10, :high), stay(0, 50, :high), stay(60, 90, :high)])
    == "followed 67, followed 50, followed 50"
}

test "a folder that's taken out is evidence until then, and its out is no choice" {
  expect judged(:oldest, [stay(0, 10), taken_out(stay(1, 11)), stay(2, 12)])
    == "followed 33, no choice"
  expect judged(:oldest, [taken_out(stay(0, each(0, 9, 10))), stay(1, 10), stay(2, 12)])
    == "followed 50, no choice"
}

test "one folder can be taken out as another is set aside" {
  expect judged(:oldest, [stay(0, 99), taken_out(stay(1, 10)), stay(2, 10), stay(3, 20)])
    == "broke 33, no choice"
}

test "what becomes of a folder once it's set aside changes no choice" (
  drawn: List<(Minute, Minute, Urgency)>,
  delay: Minute?,
  is_taken_out: Bool,
) {
  desk =
    desk_with(drawn.map(((arrived, length, urgency)) => stay(arrived, arrived + length, urgency)))
  for index, time in overtaking.set_aside_times(desk) {
    choice = time else continue
    var changed = copy desk.visits
    changed[index] = if delay is some(minutes) {
      ending: journeys.Ending = if is_taken_out { :taken_out } else { :stamped }
      Visit { ..changed[index], until: choice + 1m * (1 + minutes), ending }
    } else {
      still_in_tray(Visit { ..changed[index], until: at(99) })
    }

    expect made_at(desk_with(changed)) == made_at(desk)
  }
}

test "stamps on folders that have only just arrived change no choice" (
  drawn: List<(Minute, Minute, Urgency)>,
  on_the_spot: List<(Minute, Urgency)>,
) {
  visits = drawn.map(((arrived, length, urgency)) => stay(arrived, arrived + length, urgency))
  extra = on_the_spot.map(((minute, urgency)) => stay(minute, minute, urgency))
  expect made_at(desk_with(visits + extra)) == made_at(desk_with(visits))
}

test "a stamp on the spot is no choice, and leaves the older folder in the evidence" {
  expect judged(:newest, [stay(0, 10), stay(5, 5)]) == "no choice"
  expect judged(:oldest, [stay(0, 10), stay(5, 5), stay(6, 11)]) == "followed 50, no choice"
}

test "folders that are stamped together are one choice" {
  expect judged(:oldest, [stay(0, 9), stay(1, 9), stay(1, 10), stay(2, 10)])
    == "followed 33, no choice"
  crowd = List.filled(2999, stay(1, 9)) + [stay(0, 9), stay(1, 10)]
  expect judged(:oldest, crowd) == "followed 100, no choice"
}

type Rank = Int where 0 <= it <= 2
type Ranks = List<Rank> where it.size <= 7

test "the chance is the share of all draws that follow the habit" (ranks: Ranks, wanted: u8) {
  size = Int(wanted) % (ranks.size + 1)
  var pile = Pile {}, draws = 0, good = 0
  for rank in ranks { pile.add(rank) }
  for subset in 0..(1 << ranks.size) {
    var taken = List<Int>(), left = List<Int>()
    for i, rank in ranks {
      if ((subset >> i) & 1) == 1 { taken.push(rank) } else { left.push(rank) }
    }

    if taken.size != size { continue }
    draws += 1
    if taken.all(rank => left.all(other => rank <= other)) { good += 1 }
  }

  expect (pile.chance_of_best(size) - F64(good) / F64(draws)).abs() < 1e-9
}
