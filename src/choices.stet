// Replays a desk's pile, and compares what the official took with what each habit would take.
import sorted { SortedMap }
import ./clock { minutes_between }
import ./desks { Desk }
import ./journeys { Visit }
import ./overtaking

pub table Habit | title: Str {
  oldest        | "oldest first"
  newest        | "newest first"
  urgent        | "most urgent first"
}

// The habit takes the lowest rank first. Folders that came in the same minute are equally old.
fn Habit.rank(self, visit: Visit) -> Int {
  match self {
    :oldest => minutes_between(Moment.epoch(), visit.arrived)
    :newest => -minutes_between(Moment.epoch(), visit.arrived)
    :urgent => -Int(visit.urgency)
  }
}

// `chance` is how likely a blind pick from the same pile was to follow the habit.
pub data Trial { is_followed: Bool, chance: F64 }

// Folders that were stamped at the same instant are one choice, since their order isn't known.
pub data Choice { oldest: Trial?, newest: Trial?, urgent: Trial? }

// Returns none if this was no real choice for the habit: the whole pile was taken, or the habit
// ranks all of it alike.
pub fn Choice.trial(self, habit: Habit) -> Trial? {
  match habit {
    :oldest => @oldest
    :newest => @newest
    :urgent => @urgent
  }
}

// A folder that stops being evidence without being picked: it's scanned `out`, or it's set aside,
// whatever becomes of it later.
data Removal { visit: read Visit, time: Moment, is_set_aside: Bool }

// A folder that's taken out at the instant of a choice is no part of it, but one that's set aside
// still counts in the choice that does so.
fn Removal.is_before_choice_at(self, now: Moment) -> Bool {
  if @is_set_aside { @time < now } else { @time <= now }
}

pub fn made_at(desk: Desk) -> List<Choice> {
  var arrivals = List<read Visit>(), stamped = List<read Visit>(), removals = List<Removal>()
  for index, set_aside_at in overtaking.set_aside_times(desk) {
    visit = desk.visits[index]
    if not visit.joins_pile() { continue }

    arrivals.push(visit)
    if set_aside_at is some(time) {
      removals.push(Removal { visit, time, is_set_aside: true })
      continue
    }

    match visit.ending {
      :stamped => stamped.push(visit)
      :taken_out => removals.push(Removal { visit, time: visit.until, is_set_aside: false })
      :still_in_tray => {}
    }
  }

  stamped.sort_by(visit => visit.until)
  batches = stamped.chunks_by(visit => visit.until)

  // At one instant, the outs go before the choice, and the folder that it sets aside goes after.
  removals.sort_by(removal => (removal.time, removal.is_set_aside))

  oldest = replay(:oldest, arrivals, batches, removals)
  newest = replay(:newest, arrivals, batches, removals)
  urgent = replay(:urgent, arrivals, batches, removals)
  List.filled_by(batches.size, i => Choice {
    oldest: oldest[i],
    newest: newest[i],
    urgent: urgent[i],
  })
}

// Judges each batch, which has the folders that were stamped at one instant. All three lists are in
// the order of time.
fn replay(
  habit: Habit,
  arrivals: [read Visit],
  batches: [[read Visit]],
  removals: [Removal],
) -> List<Trial?> {
  // Only a stamp on a folder that was already in the tray is judged.
  proved require every batch in batches {
    every visit in batch { visit.arrived < visit.until }
  }

  var pile = Pile {}, trials = List<Trial?>(), next_arrival = 0, next_removal = 0
  for batch in batches {
    now = batch[0].until
    while arrivals.get(next_arrival) is some(visit) and visit.arrived < now {
      pile.add(habit.rank(visit))
      next_arrival += 1
    }

    while removals.get(next_removal) is some(removal) and removal.is_before_choice_at(now) {
      pile.remove(habit.rank(removal.visit))
      next_removal += 1
    }

    trials.push(pile.draw(batch.map(visit => habit.rank(visit))))
  }

  trials
}

// A pile as one habit sees it: how many folders have each rank.
type Pile { counts: SortedMap<Int, Int> = SortedMap(), size: Int = 0 }

fn Pile.add(edit self, rank: Int) {
  @counts.get_or_insert(rank, 0) += 1
  @size += 1
}

fn Pile.remove(edit self, rank: Int) {
  edit count = @counts.get(rank) else panic("a folder joins the pile before it leaves")
  count -= 1
  if count == 0 { _ = @counts.remove(rank) }
  @size -= 1
}

// Removes folders of these ranks, and judges the choice.
fn Pile.draw(edit self, taken: [Int]) -> Trial? {
  is_all_alike = @counts.size == 1
  chance = @chance_of_best(taken.size)
  for rank in taken { @remove(rank) }
  if is_all_alike { return none }

  best_left = try @counts.first()
  Trial { is_followed: taken.all(rank => rank <= best_left.key), chance }
}

// The chance that a blind draw of this many folders leaves none that outranks one of them: the ways
// to choose the best ones, over the ways to choose any, with both built up a folder at a time.
fn Pile.chance_of_best(self, wanted: Int) -> F64 {
  // A large draw's product would underflow partway, so this adds logarithms.
  var log_chance = 0.0, drawn = 0
  for (_, count) in @counts.pairs() {
    if drawn == wanted { break }

    for of_rank in 0..min(count, wanted - drawn) {
      ways = F64(count - of_rank) / F64(of_rank + 1)
      log_chance += (ways * F64(drawn + 1) / F64(@size - drawn)).ln()
      drawn += 1
    }
  }

  log_chance.exp()
}
