import ./fixtures { at, desk_with, stay, taken_out }

fn named(folder: Str, visit: Visit) -> Visit { Visit { ..visit, folder } }

// Each folder that's set aside, with the minute of the choice, in the order of their arrival.
fn set_aside(visits: [Visit]) -> Text {
  desk = desk_with(visits)
  var found = List<Text>()
  for index, time in set_aside_times(desk) {
    if time is some(choice) {
      found.push("{desk.visits[index].folder} {choice.seconds() / 60}")
    }
  }

  found.join(", ")
}

test "the most urgent goes first, then the first to arrive, then the first by name" {
  lying = [
    named("A", stay(0, 99, :low)),
    named("B", Visit { ..stay(1, 99), arrived: at(1) + 1s }),
    named("D", stay(1, 99)),
    named("C", stay(1, 99)),
    named("E", stay(2, 99, :high)),
  ]
  expect set_aside(lying + List.filled_by(5, i => stay(9 + i, 10 + i)))
    == "A 14, C 11, D 12, B 13, E 10"
}

test "a folder that came in the same minute or later isn't overtaken, however urgent" {
  taken = Visit { ..stay(1, 10), arrived: at(1) + 59s }
  lying = [named("A", stay(0, 99)), named("B", stay(1, 99, :urgent)), stay(2, 99, :urgent)]
  expect set_aside(lying + [taken]) == "A 10"
}

test "folders that are stamped together set aside one, which any of them may overtake" {
  lying = [named("A", stay(1, 99)), named("B", stay(2, 99))]
  expect set_aside(lying + [stay(0, 10), stay(3, 10), stay(4, 10)]) == "A 10"
}

test "the stamp on a folder that was set aside overtakes nothing" {
  expect set_aside([named("A", stay(0, 99)), named("B", stay(1, 20, :urgent)), stay(2, 10)])
    == "B 10"
}

test "a stamp at its folder's arrival overtakes nothing, and hides no other stamp" {
  lying = named("A", stay(1, 99))
  expect set_aside([lying, stay(0, 10), stay(10, 10)]) == ""
  expect set_aside([lying, stay(2, 10), stay(10, 10)]) == "A 10"
}

test "a folder that comes back can be set aside again" {
  visits = [named("A", stay(0, 20)), stay(1, 10), named("A", stay(20, 40)), stay(21, 30)]
  expect set_aside(visits) == "A 10, A 30"
}

test "a folder is overtaken only before it's taken out, and an out overtakes nothing" {
  lying = named("B", stay(1, 99))
  expect set_aside([named("A", taken_out(stay(0, 11))), lying, stay(2, 10)]) == "A 10"
  expect set_aside([named("A", taken_out(stay(0, 10))), lying, stay(2, 10)]) == "B 10"
  expect set_aside([lying, taken_out(stay(2, 10))]) == ""
}
