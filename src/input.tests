import unicode
import ./helpers { example, hours, utc, with_changeover }
import ./worlds { Event, World, draw_world, hour }

fn mistake_in(source: [u8]) -> Text {
  _ = read(source) catch e { return "{e.path}: {e.reason}" }
  "nothing"
}

// Says what's wrong with the example once `before` is changed to `after`.
fn mistake(before: Str, after: Str) -> Text { mistake_in(example.replace(before, after)) }

test "the example is read, in its own time zone" {
  found = read(example)
  expect found.reservations.map(each => each.id) == ["R1", "R2", "R3", "R4"]
  expect found.reservations[2].canceled_at == utc("2027-02-25T14:00")
  expect found.occupancy[2] == Occupancy { group: "Bridges", span: hours(4, 7, 14) }
  expect found.fan_runs[0] == hours(1, 12, 19)
  expect found.faults == [hours(2, 13, 16)]
  expect found.calendar.holidays.has(time.Date { year: 2027, month: 3, day: 29 })
  expect found.tariff.unstaffed.running == 350.00
}

test "drawn records are read as they were written" (seed: u64) {
  world = draw_world(seed)
  (found, meant) = (read(world.json()), world.records())
  expect found.calendar.zone.name() == meant.calendar.zone.name()
  expect found.calendar.working_days == meant.calendar.working_days
  expect found.calendar.holidays == meant.calendar.holidays
  expect found.calendar.opens == meant.calendar.opens
  expect found.calendar.closes == meant.calendar.closes
  expect found.tariff == meant.tariff
  expect found.reservations == meant.reservations
  expect found.occupancy == meant.occupancy
  expect found.fan_runs == meant.fan_runs
  expect found.faults == meant.faults
}

const lists: List<Text> = ["reservations", "occupancy", "fan_runs", "faults"]

// Returns a drawn world's file, with `event` as its only record.
fn one_record_file(world: World, list: Str, event: Event) -> Text {
  var alone = World { ..world, bookings: [], stays: [], fans: [], faults: [] }
  match list {
    "reservations" => alone.bookings.push(Event { ..event, id: "R" })
    "occupancy" => alone.stays.push(event)
    "fan_runs" => alone.fans.push(event)
    else => alone.faults.push(event)
  }

  alone.json()
}

type Year = Int where 0 <= it <= 9999

test "every time of every record has to be in the years 1900 to 2199" (seed: u64, drawn: Year) {
  world = draw_world(seed)
  list = each(lists)
  at = utc("2027-06-01T12:00")
  canceled_at: Int? = if list == "reservations" { at } else { none }
  source = one_record_file(world, list, Event { group: "a", from: at, to: at + hour, canceled_at })
  for field in ["from", "to", "canceled_at"] {
    for year in [drawn, 27, 1899, 1900, 2199, 2200] {
      mistyped = source.replace("\"{field}\": \"2027", "\"{field}\": \"{year.zero_pad(4)}")
      if mistyped == source { continue }
      expect (mistake_in(mistyped) == "{list}[0].{field}: must be in the years 1900 to 2199")
        == (year < 1900 or year > 2199)
    }
  }
}

// Each record ends soon after a clock change, so its length on the clocks is another one.
test "every record may last 8,640 hours as time passes, and no longer" (seed: u64, more: u16) {
  world = draw_world(seed)
  list = each(lists)
  to = world.middle + 2 * hour
  for over in [-1 - Int(more), -1, 0, 1, 1 + Int(more)] {
    source = one_record_file(world, list, Event { group: "a", from: to - 8640 * hour - over, to })
    expect mistake_in(source)
      == if over > 0 { "{list}[0].to: must be at most 360 days after from" } else { "nothing" }
  }
}

test "an accent that's encoded in two ways doesn't make two groups" {
  source = example.replace("Cycling", "V\u{e9}lo").replace("Airfoils", "Ve\u{301}lo")
  expect read(source) fails Invalid { path: "reservations[2].group", .. }
}

test "a no-break space doesn't make two groups, and a zero-width space isn't a name" {
  expect with_groups("Aero Lab", "Aero\u{a0}Lab")
    == `reservations[2].group: is spelled "Aero Lab" elsewhere, with other spaces or unseen characters`
  expect mistake("Cycling", "\u{200b}") == "reservations[2].group: can't be blank"
}

// Says what's wrong with the example once two of its groups are renamed.
fn with_groups(first: Str, second: Str) -> Text {
  mistake_in(example.replace("Airfoils", first).replace("Cycling", second))
}

test "no character that's shown as a gap, or not at all, makes a name or a second group" {
  var tried = 0
  for code in 0..0x110000 {
    c = Char.of(u32(code)) else continue
    category = unicode.category(c)
    if category is :space_separator or (category is :format and unicode.char_width(c) == 0) {
      tried += 1
      expect with_groups("Aero Lab", "{c}") == "reservations[2].group: can't be blank"
      for name in ["{c}Aero Lab", "Aero {c}Lab", "Aero Lab {c}"] {
        expect with_groups("Aero Lab", name).starts_with(`reservations[2].group: is spelled "Aero`)
      }
    }
  }

  expect tried > 100
}

test "every control character is a space or invisible, anywhere in a name or an id" {
  code = each(0..=0x9f)
  if 0x20 <= code < 0x7f { return }
  c = "\\u{code.hex(4)}"
  expect with_groups("Aero Lab", c) == "reservations[2].group: can't be blank"
  expect mistake("R2", "{c} {c}") == "reservations[1].id: can't be blank"

  is_space = code is 0x09..=0x0d | 0x85
  (same, other) = if is_space { ("Aero Lab", "AeroLab") } else { ("AeroLab", "Aero Lab") }
  expect with_groups(other, "Aero{c}Lab") == "nothing"
  reason = "is spelled \"{same}\" elsewhere, with other spaces or unseen characters"
  for name in ["{c}{same}", "Aero{c}Lab", "{same}{c}", "{same} {c}"] {
    expect with_groups(same, name) == "reservations[2].group: {reason}"
  }
}

fn expect_one_group(first: Str, second: Str) {
  if first == second { return }
  look_alike = first.replace("\u{200b}", "") == second.replace("\u{200b}", "")
  hint = if look_alike { ", with other spaces or unseen characters" } else { "" }
  expect with_groups(first, second)
    == "reservations[2].group: is spelled \"{first}\" elsewhere{hint}"
}

test "no letter makes a second group by its case or its encoding" {
  var tried = 0
  for code in 0..0x110000 {
    c = Char.of(u32(code)) else continue
    if not (unicode.is_upper(c) or unicode.is_lower(c)) { continue }
    tried += 1
    for cased in [unicode.upper("{c}"), unicode.lower("{c}")] {
      expect_one_group("{c}", unicode.nfc(cased))
      expect_one_group("{c}", unicode.nfd(cased))
    }
  }

  expect tried > 2000
}

// A mark below the letter is encoded before its dot.
test "every kind of i is one letter, in any encoding and with any accent" {
  letters = ["i", "ı", "I", "İ", "I\u{307}", "i\u{307}", "ı\u{307}", "I\u{200b}\u{307}"]
  accents = ["", "\u{301}", "\u{302}", "\u{323}", "\u{328}", "\u{328}\u{301}"]
  accent = each(accents)
  first = "K{each(letters)}{accent}z"
  for letter in letters {
    second = "K{letter}{accent}z"
    for form in [second, unicode.nfc(second), unicode.nfd(second)] { expect_one_group(first, form) }
    for other in accents.filter(mark => mark != accent) {
      expect with_groups(first, "K{letter}{other}z") == "nothing"
    }
  }
}

test "a dot that isn't an i's own still tells names apart" {
  (plain, dotted) = each(("Liza", "Liża"), ("Lí", "Lí\u{307}"))
  expect with_groups(plain, dotted) == "nothing"
}

test "names that can be told apart are two groups" {
  other = each("AeroLab", "A\u{e9}ro Lab", "Aero-Lab", "Aero Lab 2", "Wind\u{a0}Lab", "a\u{200c}b")
  expect with_groups("Aero Lab", other) == "nothing"
}

test "a mistake in the records is refused, with its place" {
  expect mistake(`"R2"`, `"R1"`) == "reservations[1].id: is the id of an earlier reservation"
  expect mistake(`"R2"`, `""`) == "reservations[1].id: can't be blank"
  expect mistake(`"Cycling"`, `" "`) == "reservations[2].group: can't be blank"
  expect mistake(`{"group": "Bridges"`, `{"group": "bridges "`)
    == `occupancy[1].group: is spelled "Bridges" elsewhere`
  expect mistake("02T17:00", "02T14:00") == "faults[0].to: must be after from"
  expect mistake("01T13:00", "01T13:00:30") == "fan_runs[0].from: must be a whole minute"
  expect mistake("02-25T15:00", "02-25")
    == "reservations[2].canceled_at: must be a date and a time, such as 2027-03-01T08:00"
  expect mistake(`"faults"`, `"fault"`)
    == "fault: line 36: fault isn't allowed here. Did you mean faults?"
  expect mistake(`"faults"`, `"faults": [], "faults"`) == "faults: appears twice"
}

test "a mistake in the settings is refused, with its place" {
  expect mistake("Berlin", "Atlantis") == "time_zone: must be a zone's name, such as Europe/Berlin"
  expect mistake(`"18:00"`, `"18:00:30"`) == "staffing.closes: must be a whole minute"
  expect mistake("350", "-350") == "tariff.unstaffed.running: can't be negative"
  expect mistake("350", "350.001")
    == "tariff.unstaffed.running: must have at most 2 digits after the point"
  expect mistake(`"percent": 50`, `"percent": 101`)
    == "tariff.cancellation_fees[1].percent: must be 0 to 100"
  expect mistake(`"percent": 100`, `"percent": 40`)
    == "tariff.cancellation_fees: a tier can't have a lower fee than one for the same or longer notice"
  expect mistake(`"notice_under": 2`, `"notice_under": 0`)
    == "tariff.cancellation_fees[0]: notice_under has to be at least 1"
  expect mistake(`"faults"`, `faults`)
    == ": must be JSON, but has a syntax error at line 36, column 3"
}

test "a shift's time is read just when it's a whole minute, however many digits it has" {
  (field, clock) = each(("opens", "08:00"), ("closes", "18:00"))
  var rests = List.filled_by(60, seconds => (":{seconds.zero_pad(2)}", seconds == 0))
  for zeros in 0..25 {
    for digit in 0..10 {
      fraction = "0".repeat(zeros) + "{digit}"
      rests += [(":00.{fraction}", digit == 0), (":00.{fraction}0", digit == 0)]
    }
  }

  for (rest, is_whole) in rests {
    expect mistake("\"{clock}\"", "\"12:34{rest}\"")
      == if is_whole { "nothing" } else { "staffing.{field}: must be a whole minute" }
  }

  for other in ["", "8:00", "24:00", "12:34Z", "12:34:00."] {
    expect mistake("\"{clock}\"", "\"{other}\"")
      == "staffing.{field}: must be a time of day, such as 09:30"
  }
}

test "a changeover lasts from 0 to 1440 minutes, and 0 if it's left out" {
  minutes = each(0, 1, 1440)
  expect read(with_changeover(example, "{minutes}")).tariff.changeover_minutes == minutes
  expect read(example).tariff.changeover_minutes == 0
}

test "any other changeover is refused, by its field's name" {
  value =
    each("-1", "1441", "0.5", "30.5", "1e30", "99999999999999999999", `"30"`, `""`, "true", "null")
  expect read(with_changeover(example, value)) fails Invalid {
    path: "tariff.changeover_minutes",
    ..,
  }
}
