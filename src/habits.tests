import random
import ./choices { Trial }
import ./desks { Desk }
import ./fixtures { at, desk_with, stay, still_in_tray }
import ./journeys { Visit }
import ./scans { Urgency }

const kept = Trial { is_followed: true, chance: 0.5 }
const broke = Trial { is_followed: false, chance: 0.5 }

fn times(count: Size, oldest: Trial?, urgent: Trial? = none) -> List<Choice> {
  List.filled(count, Choice { oldest, newest: none, urgent })
}

test "only real choices count toward the minimum" {
  expect verdict(times(9, kept) + times(500, none), 10) == :too_few_choices
  expect verdict(times(10, kept), 10) == :named(:oldest)
  expect verdict([], 1) == :too_few_choices
}

test "each habit needs enough choices of its own" {
  expect verdict(times(50, broke) + times(9, broke, kept), 10) == :no_clear_habit
}

test "four choices in five have to follow the habit" {
  expect verdict(times(80, kept) + times(20, broke), 10) == :named(:oldest)
  expect verdict(times(79, kept) + times(21, broke), 10) == :no_clear_habit
}

test "what luck would explain is no habit" {
  expect verdict(times(30, Trial { ..kept, chance: 0.95 }), 10) == :no_clear_habit
  expect verdict(times(6, kept), 1) == :no_clear_habit  // One time in 64.
  expect verdict(times(7, kept), 1) == :named(:oldest)  // One time in 128.
  expect verdict(times(7, Trial { ..kept, chance: 0.519 }), 1) == :no_clear_habit  // One in 99.
  expect verdict(times(7, Trial { ..kept, chance: 0.517 }), 1) == :named(:oldest)  // One in 101.
}

// The exact chance that blind picks from piles of these sizes hit at least `wanted` times.
fn chance_of_hits(piles: [PileSize], wanted: Int) -> F64 {
  if wanted <= 0 { return 1.0 }
  size = piles.first() else return 0.0
  hit = 1.0 / F64(size)
  hit * chance_of_hits(piles[1..], wanted - 1) + (1.0 - hit) * chance_of_hits(piles[1..], wanted)
}

type PileSize = Int where 2 <= it <= 6
type Piles = List<PileSize> where it.size <= 10

test "luck is never understated" (piles: Piles) {
  by_chance = piles.map(size => 1.0 / F64(size)).sum()
  for followed in 0..=piles.size {
    seen = Evidence { choices: piles.size, followed, by_chance }
    expect seen.luck() >= chance_of_hits(piles, followed) - 1e-12
  }
}

test "two habits that both fit are told apart only where they disagree" {
  agreed = times(50, kept, kept)
  expect verdict(agreed + times(4, broke, kept), 10).describe() == "can't tell oldest from urgent"
  expect verdict(agreed + times(5, broke, kept), 10) == :named(:urgent)
  expect verdict(agreed + times(5, kept, broke), 10) == :named(:oldest)

  disputed = agreed + times(3, kept, broke)
  expect verdict(disputed + times(7, broke, kept), 10) == :cannot_tell([:oldest, :urgent])
  expect verdict(disputed + times(8, broke, kept), 10) == :named(:urgent)
}

// Choices that are real for just one habit. By default, two thirds of them are well above chance.
fn tally(habit: Habit, followed: Size, real: Size, chance: F64 = 0.45) -> List<Choice> {
  List.filled_by(real, i => {
    trial = Trial { is_followed: i < followed, chance }
    Choice {
      oldest: if habit is :oldest { trial } else { none },
      newest: if habit is :newest { trial } else { none },
      urgent: if habit is :urgent { trial } else { none },
    }
  })
}

fn cell(made: [Choice], min_choices: MinChoices = 10) -> Text {
  shown_verdict(made, min_choices, with_leanings: true).describe()
}

test "a desk leans toward a habit that two thirds of its choices followed" {
  expect cell(tally(:oldest, 8, 12)) == "leans oldest first (8 of 12)"
  expect cell(tally(:newest, 2000, 3000)) == "leans newest first (2000 of 3000)"
  expect cell(tally(:newest, 1999, 2999)) == "no clear habit"
  expect cell(tally(:urgent, 10, 10, chance: 0.9)) == "leans most urgent first (10 of 10)"
  expect shown_verdict(tally(:oldest, 8, 12), 10, with_leanings: false) == :no_clear_habit
}

test "the largest share leads, however narrowly, and a tie goes to the first habit" {
  expect cell(tally(:oldest, 70, 100) + tally(:urgent, 9, 12))
    == "leans most urgent first (9 of 12)"
  expect cell(tally(:oldest, 700, 1000) + tally(:newest, 698, 997))
    == "leans newest first (698 of 997)"

  tied = tally(:newest, 10, 15) + tally(:urgent, 20, 30)
  expect cell(tied) == "leans newest first (10 of 15)"
  expect cell(tied + tally(:oldest, 8, 12)) == "leans oldest first (8 of 12)"
}

test "a leaning needs enough real choices of its own" {
  expect cell([], 1) == "too few choices"
  expect cell(tally(:oldest, 9, 9, chance: 0.9)) == "too few choices"
  expect cell(tally(:oldest, 9, 9, chance: 0.9), 9) == "leans oldest first (9 of 9)"
  expect cell(tally(:oldest, 6, 12) + tally(:urgent, 9, 9, chance: 0.9)) == "no clear habit"
  expect cell(tally(:oldest, 8, 12) + tally(:urgent, 9, 9, chance: 0.9))
    == "leans oldest first (8 of 12)"
}

test "a leaning replaces no habit, even with a larger share, and no can't tell" {
  expect cell(times(80, kept) + times(20, broke) + tally(:urgent, 10, 10, chance: 0.9))
    == "oldest first"
  expect cell(times(50, kept, kept)) == "can't tell oldest from urgent"
}

test "a leaning has to get a third of the way from chance to all of its choices" {
  expect cell(tally(:newest, 9, 12, chance: 0.75)) == "no clear habit"
  expect cell(tally(:newest, 10, 12, chance: 0.75)) == "leans newest first (10 of 12)"
  expect cell(tally(:newest, 879, 1200, chance: 0.6)) == "no clear habit"
  expect cell(tally(:newest, 880, 1200, chance: 0.6)) == "leans newest first (880 of 1200)"
}

test "chance counts as it's printed, to one decimal" {
  expect cell(tally(:oldest, 10, 12, chance: 9.04 / 12.0)) == "leans oldest first (10 of 12)"
  expect cell(tally(:oldest, 10, 12, chance: 9.06 / 12.0)) == "no clear habit"
  expect cell(tally(:oldest, 10, 10, chance: 0.994)) == "leans oldest first (10 of 10)"
  expect cell(tally(:oldest, 10, 10, chance: 0.996)) == "no clear habit"

  // This is a hair below 0.95, but ten times it rounds to 10.
  expect cell(tally(:oldest, 1, 1, chance: 0.95), 1) == "leans oldest first (1 of 1)"
}

test "a habit that doesn't beat chance hides no other, and the largest share still wins" {
  expect cell(tally(:newest, 11, 12, chance: 0.9) + tally(:urgent, 8, 12))
    == "leans most urgent first (8 of 12)"
  expect cell(tally(:oldest, 9, 12, chance: 0.2) + tally(:newest, 10, 12, chance: 0.75))
    == "leans newest first (10 of 12)"
}

type Percent = Int where 1 <= it <= 99

test "no desk leans toward a habit that it followed no more often than by chance" (
  drawn: List<(Habit, Bool, Percent)>,
) {
  made = drawn.flat_map(((habit, is_followed, percent)) => {
    tally(habit, if is_followed { 1 } else { 0 }, 1, chance: F64(percent) / 100.0)
  })

  if shown_verdict(made, 1, with_leanings: true) is :leans(toward) {
    own = drawn.filter(((habit, _, _)) => habit == toward.habit)
    expect 100 * toward.followed > own.sum(((_, _, percent)) => percent)
  }
}

// Forty days at a desk that gets five folders each morning. An official with no habit picks
// blindly.
fn simulated_desk(habit: Habit?, seed: u32) -> Desk {
  var rng = random.new(seed), visits = List<Visit>()
  for day in 0..40 {
    var tray = List.filled_by(5, i => {
      arrived = day * 1440 + i * 60 + rng.below(60)
      stay(arrived, arrived, if rng.below(5) == 0 { :urgent } else { :normal })
    })

    for turn in 0..5 {
      index = match habit {
        some(:oldest) => 0
        some(:newest) => tray.size - 1
        some(:urgent) => tray.find_where(visit => visit.urgency is :urgent) else 0
        none => rng.below(tray.size)
      }

      visits.push(Visit { ..tray.remove(index), until: at(day * 1440 + 600 + turn) })
    }
  }

  desk_with(visits)
}

test "a simulated official's habit is recovered, and none is pinned on a blind one" {
  seed = u32(each(0..50))
  for habit in Habit.all {
    expect verdict(choices.made_at(simulated_desk(habit, seed)), 10) == :named(habit)
  }

  expect verdict(choices.made_at(simulated_desk(none, seed)), 10) == :no_clear_habit
}

// For 120 days, a desk gets one or two folders in the morning, and later a bundle. The official
// picks blindly, and begins `delay` minutes after the bundle is scanned in.
fn blind_desk_with_bundles(seed: u32, delay: Int) -> Desk {
  var rng = random.new(seed), visits = List<Visit>()
  largest_bundle = 1 + rng.below(10)
  for day in 0..120 {
    delivery = day * 1440 + 300
    var arrivals = List.filled_by(1 + rng.below(2), i => day * 1440 + i)
    arrivals.grow_by(1 + rng.below(largest_bundle), delivery)
    rng.shuffle(edit arrivals)
    for turn, arrived in arrivals { visits.push(stay(arrived, delivery + delay + turn)) }
  }

  desk_with(visits)
}

test "a blind official is given no habit, even if work begins as a bundle arrives" {
  made = choices.made_at(blind_desk_with_bundles(u32(each(0..50)), delay: each(0, 1)))
  expect verdict(made, 10) == :no_clear_habit
}

test "in a long log, few blind officials lean, even where folders come in bundles" {
  leaning_desks = List
    .filled_by(100, seed => blind_desk_with_bundles(u32(seed), delay: 1))
    .count(desk => shown_verdict(choices.made_at(desk), 10, with_leanings: true) is :leans(_))
  expect leaning_desks <= 2
}

fn never_stamped(arrived: Int) -> Visit { still_in_tray(stay(arrived, 40 * 1440)) }

test "a withdrawn folder doesn't hide an oldest-first habit" {
  desk = desk_with(simulated_desk(:oldest, 1).visits + [never_stamped(0)])
  expect verdict(choices.made_at(desk), 10) == :named(:oldest)
}

test "a desk that only gets to its urgent folders takes the most urgent first" {
  var visits = List<Visit>()
  for day in 0..20 {
    start = day * 1440
    visits += [
      never_stamped(start),
      stay(start + 1, start + 10, :urgent),
      stay(start + 2, start + 11, :urgent),
    ]
  }

  expect verdict(choices.made_at(desk_with(visits)), 10) == :named(:urgent)
}

type Minute = Int where 0 <= it < 40 * 1440

// A folder that lies in the tray past its turn. It's stamped this long afterward, or never.
data Held { urgency: Urgency, delay: Minute? }

fn Held.visit(self, arrived: Int, turn: Int) -> Visit {
  delay = @delay else return still_in_tray(stay(arrived, 90 * 1440, @urgency))
  stay(arrived, turn + delay, @urgency)
}

fn times_broken(habit: Habit, visits: [Visit]) -> Int {
  seen = evidence(choices.made_at(desk_with(visits)), habit)
  seen.choices - seen.followed
}

test "each held folder costs a strict oldest-first desk at most one choice" (
  seed: u32,
  held: List<(Minute, Held)>,
) {
  var visits = copy simulated_desk(:oldest, seed).visits
  for (arrived, folder) in held {
    // Its turn comes with the last stamp on any folder that's older.
    older = visits.filter(visit => visit.is_stamped() and visit.arrived < at(arrived))
    turn = older.map(visit => visit.until.seconds() / 60).max() else 0
    visits.push(folder.visit(arrived, max(arrived, turn)))
  }

  expect times_broken(:oldest, visits) <= held.size
}

type Days = Int where 0 <= it <= 20

test "each folder that a quiet desk leaves lying is the ground for one choice" (
  held: List<Held>,
  days: Days,
) {
  // They arrive together, and lie there while one folder a day comes and goes.
  lying = held.map(folder => folder.visit(0, days * 1440))
  daily = List.filled_by(days, day => stay(day * 1440 + 60, day * 1440 + 120))
  made = choices.made_at(desk_with(lying + daily))
  expect evidence(made, :newest).followed == min(held.size, days)
  expect times_broken(:oldest, lying + daily) == min(held.size, days)
}
