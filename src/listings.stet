// The table that each command prints.
import zone { Zone }
import ./clock { minutes_between }
import ./journeys { Visit }
import ./study { Study }
import ./tables { Column, Table, numbers, words }
import ./waits { Leg, Wait }

const wait_columns: List<Column> = [
  numbers("minutes"),
  numbers("courier"),
  numbers("for sitting"),
  numbers("passed over"),
]

fn wait_cells(wait: Wait) -> List<Text> {
  ["{wait.whole()}", "{wait.courier}", "{wait.for_sitting}", "{wait.passed_over}"]
}

fn stamp_cell(visit: Visit, local: Zone) -> Text {
  if visit.is_stamped { clock.show(visit.until, local) } else { "not yet" }
}

// The longest wait comes first.
pub fn folders(found: Study, local: Zone) -> Table {
  var listing = Table([words("folder"), words("last desk"), words("stamped")] + wait_columns)
  totals = found.legs_by_folder().map(own => (own[own.size - 1].visit, waits.total(own)))
  for (last, wait) in totals.sorted_by(((_, wait)) => -wait.whole()) {
    listing.add([last.folder, last.desk, stamp_cell(last, local)] + wait_cells(wait))
  }

  listing
}

pub fn visits(legs: [Leg], local: Zone) -> Table {
  var listing = Table(
    [words("folder"), words("desk"), words("arrived"), words("stamped"), numbers("times passed")]
      + wait_columns
  )
  for Leg { visit, wait, times_passed } in legs {
    arrived = clock.show(visit.arrived, local)
    listing.add(
      [visit.folder, visit.desk, arrived, stamp_cell(visit, local), "{times_passed}"]
        + wait_cells(wait)
    )
  }

  listing
}

pub fn sittings(found: Study, only_desk: Text?, local: Zone) -> Table {
  var listing = Table([
    words("desk"),
    words("first stamp"),
    words("last stamp"),
    numbers("pile before"),
    numbers("stamps"),
    numbers("pile after"),
  ])
  for name, desk in found.desks {
    if only_desk is some(wanted) and name != wanted { continue }

    piles = desk.pile_sizes()
    for index, sitting in desk.sittings {
      listing.add([
        name,
        clock.show(sitting.first, local),
        clock.show(sitting.last, local),
        "{piles[index].before}",
        "{sitting.stamps}",
        "{piles[index].after}",
      ])
    }
  }

  listing
}

pub fn trays(found: Study, time: Moment, local: Zone) -> Table {
  var listing =
    Table([words("desk"), words("folder"), words("urgency"), words("arrived"), numbers("minutes")])
  for name, desk in found.desks {
    for visit in desk.pile_at(time) {
      waited = minutes_between(visit.arrived, time)
      listing.add([
        name,
        visit.folder,
        visit.urgency.name,
        clock.show(visit.arrived, local),
        "{waited}",
      ])
    }
  }

  listing
}

pub fn gaps(found: Study, local: Zone) -> Table {
  var listing = Table([words("folder"), words("desk"), words("time"), words("problem")])
  for journey in found.incomplete {
    for scan in journey.unpaired {
      problem = match scan.event {
        :entry => "scanned in, but left without a stamp"
        :stamp => "stamped, but never scanned in"
      }

      listing.add([journey.folder, scan.desk, clock.show(scan.time, local), problem])
    }
  }

  listing
}
