// Replays a desk's pile, and compares what the official took with what each habit would take.
import sorted { SortedMap }
import ./clock { minutes_between }
import ./desks { Desk }
import ./journeys { Visit }
import ./overtaking

pub table Habit | title: Str {
  oldest        | "oldest first"
  newest        | "newest first"
  urgent        | "most urgent first"
}

// The habit takes the lowest rank first. Folders that came in the same minute are equally old.
fn Habit.rank(self, visit: Visit) -> Int {
  match self {
    :oldest => minutes_between(Moment.epoch(), visit.arrived)
    :newest => -minutes_between(Moment.epoch(), visit.arrived)
    :urgent => -Int(visit.urgency)
  }
}

// `chance` is how likely a blind pick from the same pile was to follow the habit.
pub data Trial { is_followed: Bool, chance: F64 }

// Folders that were stamped at the same instant are one choice, since their order isn't known.
pub data Choice { oldest: Trial?, newest: Trial?, urgent: Trial? }

// Returns none if this was no real choice for the habit: the whole pile was taken, or the habit
// ranks all of it alike.
pub fn Choice.trial(self, habit: Habit) -> Trial? {
  match habit {
    :oldest => @oldest
    :newest => @newest
    :urgent => @urgent
  }
}

pub fn made_at(desk: Desk) -> List<Choice> {
  // A visit that's set aside ends there as evidence, whether or not it's stamped later.
  var stamped = List<Visit>(), dropped = List<Visit>()
  for index, time in overtaking.set_aside_times(desk) {
    visit = desk.visits[index]
    if time is some(until) {
      dropped.push(Visit { ..visit, until, ending: :still_in_tray })
    } else if visit.is_picked_from_pile() {
      stamped.push(visit)
    } else if visit.ending is :taken_out and visit.arrived < visit.until {
      dropped.push(visit)
    }
  }

  stamped.sort_by(visit => visit.until)
  dropped.sort_by(visit => (visit.until, visit.is_open()))
  batches = stamped.chunks_by(visit => visit.until)

  oldest = replay(:oldest, desk, batches, dropped)
  newest = replay(:newest, desk, batches, dropped)
  urgent = replay(:urgent, desk, batches, dropped)
  List.filled_by(batches.size, i => Choice {
    oldest: oldest[i],
    newest: newest[i],
    urgent: urgent[i],
  })
}

// `dropped` has the visits that leave the pile with no stamp, in the order that they do. One that's
// taken out at the instant of a choice goes before it, and one that's set aside goes after it.
fn replay(habit: Habit, desk: Desk, batches: [[Visit]], dropped: [Visit]) -> List<Trial?> {
  // Only a stamp on a folder that was already in the tray is judged.
  proved require every batch in batches {
    every visit in batch { visit.arrived < visit.until }
  }

  var pile = Pile {}, trials = List<Trial?>(), next = 0, next_dropped = 0
  for batch in batches {
    now = batch[0].until
    while desk.visits.get(next) is some(visit) and visit.arrived < now {
      if visit.arrived < visit.until { pile.add(habit.rank(visit)) }
      next += 1
    }

    while dropped.get(next_dropped) is some(visit)
        and (visit.until < now or visit.is_over_by(now)) {
      pile.remove(habit.rank(visit))
      next_dropped += 1
    }

    trials.push(pile.draw(batch.map(visit => habit.rank(visit))))
  }

  trials
}

// A pile as one habit sees it: how many folders have each rank.
type Pile { counts: SortedMap<Int, Int> = SortedMap(), size: Int = 0 }

fn Pile.add(edit self, rank: Int) {
  @counts.get_or_insert(rank, 0) += 1
  @size += 1
}

fn Pile.remove(edit self, rank: Int) {
  edit count = @counts.get(rank) else panic("a folder joins the pile before it leaves")
  count -= 1
  if count == 0 { _ = @counts.remove(rank) }
  @size -= 1
}

// Removes folders of these ranks, and judges the choice.
fn Pile.draw(edit self, taken: [Int]) -> Trial? {
  is_all_alike = @counts.size == 1
  chance = @chance_of_best(taken.size)
  for rank in taken { @remove(rank) }
  if is_all_alike { return none }

  best_left = try @counts.first()
  Trial { is_followed: taken.all(rank => rank <= best_left.key), chance }
}

// The chance that a blind draw of this many folders leaves none that outranks one of them: the ways
// to choose the best ones, over the ways to choose any, with both built up a folder at a time.
fn Pile.chance_of_best(self, wanted: Int) -> F64 {
  // A large draw's product would underflow partway, so this adds logarithms.
  var log_chance = 0.0, drawn = 0
  for (_, count) in @counts.pairs() {
    if drawn == wanted { break }

    for of_rank in 0..min(count, wanted - drawn) {
      ways = F64(count - of_rank) / F64(of_rank + 1)
      log_chance += (ways * F64(drawn + 1) / F64(@size - drawn)).ln()
      drawn += 1
    }
  }

  log_chance.exp()
}
