import ./helpers { example, hours, utc, with_changeover }
import ./worlds { Event, World, draw_world, hour }

const lists: List<Text> = ["reservations", "occupancy", "fan_runs", "faults"]

type Year = Int where 0 <= it <= 9999

pub fn mistake_in(source: [u8]) -> Text {
  _ = read(source) catch e { return "{e.path}: {e.reason}" }
  "nothing"
}

// Says what's wrong with the example once `before` is changed to `after`.
pub fn mistake(before: Str, after: Str) -> Text { mistake_in(example.replace(before, after)) }

// Returns a drawn world's file, with `event` as its only record.
fn one_record_file(world: World, list: Str, event: Event) -> Text {
  var alone = World { ..world, bookings: [], stays: [], fans: [], faults: [] }
  match list {
    "reservations" => alone.bookings.push(Event { ..event, id: "R" })
    "occupancy" => alone.stays.push(event)
    "fan_runs" => alone.fans.push(event)
    else => alone.faults.push(event)
  }

  alone.json()
}

test "the example is read, in its own time zone" {
  found = read(example)
  expect found.reservations.map(each => each.id) == ["R1", "R2", "R3", "R4"]
  expect found.reservations[2].canceled_at == utc("2027-02-25T14:00")
  expect found.occupancy[2] == Occupancy { group: "Bridges", span: hours(4, 7, 14) }
  expect found.fan_runs[0] == hours(1, 12, 19)
  expect found.faults == [hours(2, 13, 16)]
  expect found.calendar.holidays.has(time.Date { year: 2027, month: 3, day: 29 })
  expect found.tariff.unstaffed.running == 350.00
}

test "drawn records are read as they were written" (seed: u64) {
  world = draw_world(seed)
  (found, meant) = (read(world.json()), world.records())
  expect found.calendar.zone.name() == meant.calendar.zone.name()
  expect found.calendar.working_days == meant.calendar.working_days
  expect found.calendar.holidays == meant.calendar.holidays
  expect found.calendar.opens == meant.calendar.opens
  expect found.calendar.closes == meant.calendar.closes
  expect found.tariff == meant.tariff
  expect found.reservations == meant.reservations
  expect found.occupancy == meant.occupancy
  expect found.fan_runs == meant.fan_runs
  expect found.faults == meant.faults
}

test "every time of every record has to be in the years 1900 to 2199" (seed: u64, drawn: Year) {
  world = draw_world(seed)
  list = each(lists)
  at = utc("2027-06-01T12:00")
  canceled_at: Int? = if list == "reservations" { at } else { none }
  source = one_record_file(world, list, Event { group: "a", from: at, to: at + hour, canceled_at })
  for field in ["from", "to", "canceled_at"] {
    for year in [drawn, 27, 1899, 1900, 2199, 2200] {
      mistyped = source.replace("\"{field}\": \"2027", "\"{field}\": \"{year.zero_pad(4)}")
      if mistyped == source { continue }
      expect (mistake_in(mistyped) == "{list}[0].{field}: must be in the years 1900 to 2199")
        == (year < 1900 or year > 2199)
    }
  }
}

// Each record ends soon after a clock change, so its length on the clocks is another one.
test "every record may last 8,640 hours as time passes, and no longer" (seed: u64, more: u16) {
  world = draw_world(seed)
  list = each(lists)
  to = world.middle + 2 * hour
  for over in [-1 - Int(more), -1, 0, 1, 1 + Int(more)] {
    source = one_record_file(world, list, Event { group: "a", from: to - 8640 * hour - over, to })
    expect mistake_in(source)
      == if over > 0 { "{list}[0].to: must be at most 360 days after from" } else { "nothing" }
  }
}

test "a mistake in the records is refused, with its place" {
  expect mistake(`"R2"`, `"R1"`) == "reservations[1].id: is the id of an earlier reservation"
  expect mistake(`"R2"`, `""`) == "reservations[1].id: can't be blank"
  expect mistake(`"Cycling"`, `" "`) == "reservations[2].group: can't be blank"
  expect mistake(`{"group": "Bridges"`, `{"group": "bridges "`)
    == `occupancy[1].group: is spelled "Bridges" elsewhere`
  expect mistake("02T17:00", "02T14:00") == "faults[0].to: must be after from"
  expect mistake("01T13:00", "01T13:00:30") == "fan_runs[0].from: must be a whole minute"
  expect mistake("02-25T15:00", "02-25")
    == "reservations[2].canceled_at: must be a date and a time, such as 2027-03-01T08:00"
  expect mistake(`"faults"`, `"fault"`)
    == "fault: line 36: fault isn't allowed here. Did you mean faults?"
  expect mistake(`"faults"`, `"faults": [], "faults"`) == "faults: appears twice"
}

test "a mistake in the settings is refused, with its place" {
  expect mistake("Berlin", "Atlantis") == "time_zone: must be a zone's name, such as Europe/Berlin"
  expect mistake(`"18:00"`, `"18:00:30"`) == "staffing.closes: must be a whole minute"
  expect mistake("350", "-350") == "tariff.unstaffed.running: can't be negative"
  expect mistake("350", "350.001")
    == "tariff.unstaffed.running: must have at most 2 digits after the point"
  expect mistake(`"percent": 50`, `"percent": 101`)
    == "tariff.cancellation_fees[1].percent: must be 0 to 100"
  expect mistake(`"percent": 100`, `"percent": 40`)
    == "tariff.cancellation_fees: a tier can't have a lower fee than one for the same or longer notice"
  expect mistake(`"notice_under": 2`, `"notice_under": 0`)
    == "tariff.cancellation_fees[0]: notice_under has to be at least 1"
  expect mistake(`"faults"`, `faults`)
    == ": must be JSON, but has a syntax error at line 36, column 3"
}

test "a shift's time is read just when it's a whole minute, however many digits it has" {
  (field, clock) = each(("opens", "08:00"), ("closes", "18:00"))
  var rests = List.filled_by(60, seconds => (":{seconds.zero_pad(2)}", seconds == 0))
  for zeros in 0..25 {
    for digit in 0..10 {
      fraction = "0".repeat(zeros) + "{digit}"
      rests += [(":00.{fraction}", digit == 0), (":00.{fraction}0", digit == 0)]
    }
  }

  for (rest, is_whole) in rests {
    expect mistake("\"{clock}\"", "\"12:34{rest}\"")
      == if is_whole { "nothing" } else { "staffing.{field}: must be a whole minute" }
  }

  for other in ["", "8:00", "24:00", "12:34Z", "12:34:00."] {
    expect mistake("\"{clock}\"", "\"{other}\"")
      == "staffing.{field}: must be a time of day, such as 09:30"
  }
}

test "a changeover lasts from 0 to 1440 minutes, and 0 if it's left out" {
  minutes = each(0, 1, 1440)
  expect read(with_changeover(example, "{minutes}")).tariff.changeover_minutes == minutes
  expect read(example).tariff.changeover_minutes == 0
}

test "any other changeover is refused, by its field's name" {
  value =
    each("-1", "1441", "0.5", "30.5", "1e30", "99999999999999999999", `"30"`, `""`, "true", "null")
  expect read(with_changeover(example, value)) fails Invalid {
    path: "tariff.changeover_minutes",
    ..,
  }
}
