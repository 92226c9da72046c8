// Decides whether a desk's choices are enough to name its habit, or one that it leans toward.
import ./choices { Choice, Habit }

pub type MinChoices = Int where it >= 1, "must be at least 1"

// A stamp is scanned a little after the folder is picked up, so even a strict habit seems to slip.
const min_percent_followed = 80

const max_luck = 0.01

// When two habits both fit, one has to be this many choices ahead where they disagree.
const min_lead = 5

// A leaning needs this share of its real choices to have followed the habit.
const min_share_to_lean = Fraction { numerator: 2, denominator: 3 }

// Where folders come in bundles, most blind picks follow a habit. So a leaning's "followed" also
// has to be above "by chance", by this share of the way from there to "real choices".
const min_share_above_chance = Fraction { numerator: 1, denominator: 3 }

data Fraction { numerator: Int, denominator: Int }

fn Fraction.is_reached_by(self, count: Int, out_of: Int) -> Bool {
  @denominator * count >= @numerator * out_of
}

// `choices` counts the real ones, and `by_chance` is how many of them blind picking would follow.
pub data Evidence { choices: Size, followed: Size, by_chance: F64 }

pub fn Evidence.shown_chance(self) -> Text { @by_chance.to_fixed(1) }

// It's read back from the text, since rounding ten times the number can differ near a tie.
fn Evidence.shown_chance_in_tenths(self) -> Int {
  @shown_chance().replace(".", "").to_int() else panic("a sum of chances is a number")
}

// A habit that was mostly followed, though that may be luck.
pub data Leaning { habit: Habit, followed: Size, choices: Size }

pub type Verdict =
  | named(Habit)
  | leans(Leaning)
  | too_few_choices
  | no_clear_habit
  | cannot_tell(List<Habit>)

pub fn evidence(made: [Choice], habit: Habit) -> Evidence {
  Evidence {
    choices: made.count(choice => choice.trial(habit) is not none),
    followed: made.count(choice => follows(choice, habit)),
    by_chance: made.filter_map(choice => choice.trial(habit)?.chance).sum(),
  }
}

pub fn verdict(made: [Choice], min_choices: MinChoices) -> Verdict {
  // A habit is named only on enough real choices, of which at least four in five followed it.
  claim if result is :named(habit) {
    real_choices(made, habit) >= min_choices
      and 5 * times_followed(made, habit) >= 4 * real_choices(made, habit)
  }

  claim (result is :too_few_choices)
    == every habit in Habit.all { real_choices(made, habit) < min_choices }

  tested = Habit.all.filter(habit => evidence(made, habit).choices >= min_choices)
  if tested.is_empty() { return :too_few_choices }

  fitting = tested.filter(habit => evidence(made, habit).is_convincing())
  if fitting.is_empty() { return :no_clear_habit }

  for habit in fitting {
    if fitting.all(rival => rival == habit or lead(made, habit, rival) >= min_lead) {
      return :named(habit)
    }
  }

  :cannot_tell(fitting)
}

// The verdict that's printed. A leaning only ever stands in for "no clear habit".
pub fn shown_verdict(made: [Choice], min_choices: MinChoices, with_leanings: Bool) -> Verdict {
  // A leaning is shown only if it's asked for. It hides no finding, and no other verdict changes.
  claim if result is :leans(toward) {
    with_leanings
      and verdict(made, min_choices) is :no_clear_habit
      and toward == leaning(made, min_choices)
  } else {
    result == verdict(made, min_choices)
  }

  claim if with_leanings and result is :no_clear_habit { leaning(made, min_choices) is none }

  // No habit is shown on thin evidence, or with other numbers than those that `habits` lists.
  claim if result is :leans(toward) {
    seen = evidence(made, toward.habit)
    (toward.followed, toward.choices) == (seen.followed, seen.choices)
      and toward.choices >= min_choices
      and 3 * toward.followed >= 2 * toward.choices
  }

  // Nor is one shown that blind picking would have followed as often.
  claim if result is :leans(toward) {
    10 * toward.followed > evidence(made, toward.habit).shown_chance_in_tenths()
  }

  plain = verdict(made, min_choices)
  if with_leanings and plain is :no_clear_habit and leaning(made, min_choices) is some(closest) {
    return :leans(closest)
  }

  plain
}

// A leaning names a habit too, so it needs as many real choices. A tie goes to the first habit.
fn leaning(made: [Choice], min_choices: MinChoices) -> Leaning? {
  claim (result is not none) == any habit in Habit.all { may_lean(made, habit, min_choices) }
  claim if result is some(toward) { is_closest(toward, Habit.all, made, min_choices) }

  var best: Leaning? = none
  for index, habit in Habit.all {
    invariant if best is some(toward) {
      Int(toward.habit) < index and is_closest(toward, Habit.all[..index], made, min_choices)
    } else {
      every done in Habit.all[..index] { not may_lean(made, done, min_choices) }
    }

    seen = evidence(made, habit)
    if seen.choices < min_choices or not seen.is_mostly_followed() or not seen.beats_chance() {
      continue
    }

    candidate = Leaning { habit, followed: seen.followed, choices: seen.choices }
    if best is some(rival) {
      if not candidate.has_larger_share(rival) { continue }

      // What beats the best so far beats every earlier habit.
      prove every done in Habit.all[..index] {
        if may_lean(made, done, min_choices) { is_closer(made, habit, done) }
      }
    }

    best = candidate
  }

  best
}

fn Evidence.is_mostly_followed(self) -> Bool {
  min_share_to_lean.is_reached_by(@followed, out_of: @choices)
}

fn Evidence.beats_chance(self) -> Bool {
  chance = @shown_chance_in_tenths()
  above = 10 * @followed - chance
  above > 0 and min_share_above_chance.is_reached_by(above, out_of: 10 * @choices - chance)
}

fn Leaning.has_larger_share(self, other: Leaning) -> Bool {
  @followed * other.choices > other.followed * @choices
}

spec fn real_choices(made: [Choice], habit: Habit) -> Int {
  made.count(choice => choice.trial(habit) is not none)
}

spec fn times_followed(made: [Choice], habit: Habit) -> Int {
  made.count(choice => choice.trial(habit) is some(trial) and trial.is_followed)
}

spec fn may_lean(made: [Choice], habit: Habit, min_choices: Int) -> Bool {
  tenths = evidence(made, habit).shown_chance_in_tenths()
  real_choices(made, habit) >= min_choices
    and 3 * times_followed(made, habit) >= 2 * real_choices(made, habit)
    and 10 * times_followed(made, habit) > tenths
    and 30 * times_followed(made, habit) >= 2 * tenths + 10 * real_choices(made, habit)
}

// Whether a leaning has its habit's own numbers, and beats every other that these habits allow.
spec fn is_closest(toward: Leaning, among: [Habit], made: [Choice], min_choices: Int) -> Bool {
  may_lean(made, toward.habit, min_choices)
    and toward.followed == times_followed(made, toward.habit)
    and toward.choices == real_choices(made, toward.habit)
    and every rival in among {
      if rival != toward.habit and may_lean(made, rival, min_choices) {
        is_closer(made, toward.habit, rival)
      }
    }
}

// Whether a habit has the larger share followed, or has the same share and comes first.
spec fn is_closer(made: [Choice], habit: Habit, rival: Habit) -> Bool {
  own = times_followed(made, habit) * real_choices(made, rival)
  other = times_followed(made, rival) * real_choices(made, habit)
  own > other or (own == other and Int(habit) < Int(rival))
}

fn follows(choice: Choice, habit: Habit) -> Bool { choice.trial(habit)?.is_followed == true }
fn breaks(choice: Choice, habit: Habit) -> Bool { choice.trial(habit)?.is_followed == false }

fn lead(made: [Choice], habit: Habit, rival: Habit) -> Int {
  made.count(choice => follows(choice, habit) and breaks(choice, rival))
    - made.count(choice => follows(choice, rival) and breaks(choice, habit))
}

fn Evidence.is_convincing(self) -> Bool {
  100 * @followed >= min_percent_followed * @choices and @luck() <= max_luck
}

// An upper bound on the chance that blind picking follows the habit this often. It's the
// Chernoff-Hoeffding bound, which holds although each pile has a chance of its own.
fn Evidence.luck(self) -> F64 {
  followed = F64(@followed)
  if followed <= @by_chance { return 1.0 }

  var surprise = followed * (followed / @by_chance).ln()
  if @followed < @choices {
    broken = F64(@choices - @followed)
    surprise += broken * (broken / (F64(@choices) - @by_chance)).ln()
  }

  (-surprise).exp()
}

pub fn Verdict.describe(self) -> Text {
  match self {
    :named(habit) => habit.title
    :leans(toward) => "leans {toward.habit.title} ({toward.followed} of {toward.choices})"
    :too_few_choices => "too few choices"
    :no_clear_habit => "no clear habit"
    :cannot_tell(rivals) => "can't tell " + rivals.map(habit => habit.name).join(" from ")
  }
}
