// The table that each command prints.
import zone { Zone }
import ./choices { Choice, Habit }
import ./clock { minutes_between }
import ./habits
import ./journeys { Visit }
import ./study { Settings, Study }
import ./tables { Column, Table, numbers, words }
import ./waits { Leg }

const wait_columns: List<Column> = [
  numbers("minutes"),
  numbers("courier"),
  numbers("for sitting"),
  numbers("(just missed)"),
  numbers("passed over"),
  numbers("on hold"),
]

fn wait_cells(legs: [Leg]) -> List<Text> {
  wait = waits.total(legs)
  [
    wait.whole(),
    wait.courier,
    wait.for_sitting,
    waits.after_just_missing(legs),
    wait.passed_over,
    wait.on_hold,
  ].map(minutes => "{minutes}")
}

fn stamp_cell(visit: Visit, local: Zone) -> Text {
  match visit.ending {
    :stamped => clock.show(visit.until, local)
    :taken_out => "out {clock.show(visit.until, local)}"
    :still_in_tray => "not yet"
  }
}

fn verdict_cell(made: [Choice], settings: Settings) -> Text {
  habits.shown_verdict(made, settings.min_choices, settings.with_leanings).describe()
}

pub fn desks(found: Study) -> Table {
  var listing =
    Table(["desk", "habit"].map(words) + ["sittings", "visits"].map(numbers) + wait_columns)
  for name, legs in found.legs_by_desk() {
    desk = found.desks[name]
    verdict = verdict_cell(choices.made_at(desk), found.settings)
    listing.add([name, verdict, "{desk.sittings.size}", "{legs.size}"] + wait_cells(legs))
  }

  listing
}

// The longest wait comes first.
pub fn folders(found: Study, local: Zone) -> Table {
  var listing = Table([words("folder"), words("last desk"), words("stamped")] + wait_columns)
  var ranked = found.legs_by_folder().map(own => (waits.total(own).whole(), own))
  ranked.sort_by_int(((whole, _)) => -whole)
  for (_, own) in ranked {
    last = own[own.size - 1].visit
    listing.add([last.folder, last.desk, stamp_cell(last, local)] + wait_cells(own))
  }

  listing
}

pub fn visits(legs: [Leg], local: Zone) -> Table {
  var listing = Table(
    ["folder", "desk", "arrived", "stamped"].map(words)
      + ["missed by", "times passed"].map(numbers)
      + wait_columns
  )
  for leg in legs {
    listing.add(
      [
        leg.visit.folder,
        leg.visit.desk,
        clock.show(leg.visit.arrived, local),
        stamp_cell(leg.visit, local),
        if leg.missed_by is some(minutes) { "{minutes}" } else { "" },
        "{leg.times_passed}",
      ] + wait_cells([leg])
    )
  }

  listing
}

pub fn sittings(found: Study, only_desk: Text?, local: Zone) -> Table {
  var listing = Table([
    words("desk"),
    words("first stamp"),
    words("last stamp"),
    numbers("pile before"),
    numbers("stamps"),
    numbers("pile after"),
  ])
  for name, desk in found.desks {
    if only_desk is some(wanted) and name != wanted { continue }

    piles = desk.pile_sizes()
    for index, sitting in desk.sittings {
      listing.add([
        name,
        clock.show(sitting.first, local),
        clock.show(sitting.last, local),
        "{piles[index].before}",
        "{sitting.stamps}",
        "{piles[index].after}",
      ])
    }
  }

  listing
}

pub fn habit_evidence(found: Study) -> Table {
  var listing = Table(
    ["desk", "habit"].map(words)
      + ["real choices", "followed", "by chance"].map(numbers)
      + [words("desk's verdict")]
  )
  for name, desk in found.desks {
    made = choices.made_at(desk)
    verdict = verdict_cell(made, found.settings)
    for habit in Habit.all {
      seen = habits.evidence(made, habit)
      listing.add([
        name,
        habit.title,
        "{seen.choices}",
        "{seen.followed}",
        seen.shown_chance(),
        verdict,
      ])
    }
  }

  listing
}

pub fn trays(found: Study, time: Moment, local: Zone) -> Table {
  var listing =
    Table([words("desk"), words("folder"), words("urgency"), words("arrived"), numbers("minutes")])
  for name, desk in found.desks {
    for visit in desk.pile_at(time) {
      waited = minutes_between(visit.arrived, time)
      listing.add([
        name,
        visit.folder,
        visit.urgency.name,
        clock.show(visit.arrived, local),
        "{waited}",
      ])
    }
  }

  listing
}

// The longest in its tray comes first.
pub fn stuck(found: Study, local: Zone) -> Table {
  var listing =
    Table(["folder", "desk", "arrived"].map(words) + ["sittings", "minutes"].map(numbers))
  for one in found.stuck.sorted_by(one => (-minutes_in_tray(one.visit), one.visit.folder[..])) {
    listing.add([
      one.visit.folder,
      one.visit.desk,
      clock.show(one.visit.arrived, local),
      "{one.sittings}",
      "{minutes_in_tray(one.visit)}",
    ])
  }

  listing
}

fn minutes_in_tray(visit: Visit) -> Int { minutes_between(visit.arrived, visit.until) }

pub fn gaps(found: Study, local: Zone) -> Table {
  // Every folder that's left out of the waits is named here.
  claim every journey in found.incomplete {
    any row in result.rows { row.first() == journey.folder }
  }

  var listing = Table([words("folder"), words("desk"), words("time"), words("problem")])
  for journey in found.incomplete {
    for scan in journey.unpaired {
      problem = match scan.event {
        :entry => "scanned in, but left without a stamp"
        :stamp => "stamped, but never scanned in"
        :out => "taken out, but never scanned in"
      }

      listing.add([journey.folder, scan.desk, clock.show(scan.time, local), problem])
    }
  }

  listing
}
