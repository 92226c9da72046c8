import tzdata

fn utc(text: Str) -> Moment { parse(text, Zone.new_utc()) }
fn berlin() -> Zone { tzdata.load("Europe/Berlin") else panic("that's a zone") }

test "minutes are counted as a clock shows them" {
  expect minutes_between(utc("2027-01-04 09:00:59"), utc("2027-01-04 09:01:00")) == 1
  expect minutes_between(utc("2027-01-04 09:00:00"), utc("2027-01-04 09:00:59")) == 0
  expect minutes_between(utc("1969-12-31 23:59:30"), utc("1970-01-01 00:00:30")) == 1
  expect minutes_between(utc("0000-01-01 00:00"), utc("9999-12-31 23:59")) == 5_259_491_999
}

test "a time's own offset comes before the zone's" {
  expect show(parse("2027-01-04T09:00:00Z", berlin()), berlin()) == "2027-01-04 10:00"
  expect parse("2027-01-04 10:00", berlin()) == utc("2027-01-04 09:00")
}

test "a wait across a change of the clocks has its real length" {
  before = parse("2027-03-27 12:00", berlin())
  expect minutes_between(before, parse("2027-03-28 12:00", berlin())) == 23 * 60
}

test "a time that names no single instant is refused" {
  expect parse("2027-03-28 02:30", berlin()) fails :skipped
  expect parse("2027-10-31 02:30", berlin()) fails :repeated
  expect utc(
    each("", "09:30", "2027-01-04", "2027-01-04+01:00", "2027-02-30 09:00")
  ) fails :unreadable
}
