import ./fixtures { at, entry, stamp }

test "a pile holds the folders that are in and not yet stamped, oldest first" {
  desks = gather(journeys.rebuild([entry(0, "G", "A"), entry(5, "F", "A"), stamp(9, "G", "A")]))
  piles = [-1, 0, 5, 9, 99].map(
    minute => desks["A"].pile_at(at(minute)).map(visit => visit.folder).join(" ")
  )
  expect piles == ["", "G", "G F", "F", "F"]
}

test "a desk keeps a stamp whose entry was missed, but no folder whose stamp was" {
  desks = gather(journeys.rebuild([entry(0, "F", "B"), stamp(5, "F", "A")]))
  expect desks.values()
    == [Desk { name: "A", visits: [], stamps: [at(5)] }, Desk { name: "B", visits: [], stamps: [] }]
}
