part of journeys

spec fn is_explained(scan: Scan, visits: [Visit], unpaired: [Unpaired]) -> Bool {
  (any visit in visits { visit.explains(scan) }) or any half in unpaired { half.explains(scan) }
}

spec fn comes_next(scan: Scan, seen: [Scan]) -> Bool {
  every earlier in seen { earlier.folder == scan.folder and earlier.time <= scan.time }
}

spec fn is_half_of(half: Unpaired, own: [Scan]) -> Bool {
  any scan in own {
    scan.desk == half.desk and scan.event == half.event and scan.time == half.time
  }
}

// What `is_true_to` says, in terms of the folder's own scans.
spec fn Journey.is_made_of(self, own: [Scan], log_end: Moment) -> Bool {
  @visits.size + @unpaired.size > 0
    and (every i, visit in @visits {
      visit.folder == @folder
        and is_scanned(own, @folder, visit.desk, :entry, visit.arrived)
        and match visit.ending {
          :stamped => is_scanned(own, @folder, visit.desk, :stamp, visit.until)
          :taken_out => is_scanned(own, @folder, visit.desk, :out, visit.until)
          :still_in_tray => i == @visits.size - 1 and visit.until == log_end
        }
    })
    and every half in @unpaired { is_half_of(half, own) }
}

// Whether a scan belongs to the visit that's still open.
spec fn Place.holds(self, scan: Scan) -> Bool {
  self is :in_tray(entry, _)
    and scan.event is :entry
    and entry.desk == scan.desk
    and entry.time <= scan.time
}

spec fn Place.agrees_with(self, seen: [Scan], visits: [Visit], unpaired: [Unpaired]) -> Bool {
  match self {
    :unseen => true
    :in_tray(entry, _) => seen.has(entry) and entry.event is :entry
    :left(exit) => seen.has(exit) and match exit.event {
      :entry => false
      :stamp => has_stamp(visits, unpaired, exit.desk, exit.time)
      :out => has_out(visits, unpaired, exit.desk, exit.time)
    }
  }
}

spec fn has_out(visits: [Visit], unpaired: [Unpaired], desk: Text, time: Moment) -> Bool {
  (any visit in visits {
    visit.ending is :taken_out and visit.desk == desk and visit.until == time
  })
    or any half in unpaired {
      half.event is :out and half.desk == desk and half.time == time
    }
}

spec fn has_stamp(visits: [Visit], unpaired: [Unpaired], desk: Text, time: Moment) -> Bool {
  (any visit in visits {
    visit.is_stamped() and visit.desk == desk and visit.until == time
  })
    or any half in unpaired {
      half.event is :stamp and half.desk == desk and half.time == time
    }
}

proof fn chunks_are_instants(by_time: [Scan]) {
  require every j in 0..by_time.size {
    every i in 0..j { by_time[i].time <= by_time[j].time }
  }

  spec instants = by_time.chunks_by(scan => scan.time)
  claim every together in instants {
    every scan in together { by_time.has(scan) and scan.time == together[0].time }
  }

  claim every scan in by_time {
    any together in instants { together.has(scan) }
  }

  claim every i in 1..instants.size { instants[i - 1][0].time <= instants[i][0].time }

  decreases by_time.size

  if by_time.size > 0 { chunks_are_instants(by_time[instants[0].size..]) }
}

proof fn is_true_to_whole_log(journey: Journey, own: [Scan], log: [Scan], log_end: Moment) {
  require journey.is_made_of(own, log_end), ends_at(log, log_end)
  require every scan in own { scan.folder == journey.folder and log.has(scan) }
  claim journey.is_true_to(log)
}
