// The table that each command prints.
import zone { Zone }
import ./clock { minutes_between }
import ./study { Study }
import ./tables { Table, numbers, words }

pub fn sittings(found: Study, only_desk: Text?, local: Zone) -> Table {
  var listing = Table([
    words("desk"),
    words("first stamp"),
    words("last stamp"),
    numbers("pile before"),
    numbers("stamps"),
    numbers("pile after"),
  ])
  for name, desk in found.desks {
    if only_desk is some(wanted) and name != wanted { continue }

    piles = desk.pile_sizes()
    for index, sitting in desk.sittings {
      listing.add([
        name,
        clock.show(sitting.first, local),
        clock.show(sitting.last, local),
        "{piles[index].before}",
        "{sitting.stamps}",
        "{piles[index].after}",
      ])
    }
  }

  listing
}

pub fn trays(found: Study, time: Moment, local: Zone) -> Table {
  var listing =
    Table([words("desk"), words("folder"), words("urgency"), words("arrived"), numbers("minutes")])
  for name, desk in found.desks {
    for visit in desk.pile_at(time) {
      waited = minutes_between(visit.arrived, time)
      listing.add([
        name,
        visit.folder,
        visit.urgency.name,
        clock.show(visit.arrived, local),
        "{waited}",
      ])
    }
  }

  listing
}

pub fn gaps(found: Study, local: Zone) -> Table {
  var listing = Table([words("folder"), words("desk"), words("time"), words("problem")])
  for journey in found.journeys {
    for scan in journey.unpaired {
      problem = match scan.event {
        :entry => "scanned in, but left without a stamp"
        :stamp => "stamped, but never scanned in"
      }

      listing.add([journey.folder, scan.desk, clock.show(scan.time, local), problem])
    }
  }

  listing
}
