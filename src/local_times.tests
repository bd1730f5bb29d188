import ./helpers { office, utc }

fn berlin() -> Zone { office("Europe/Berlin").zone }

test "a time is local unless it has an offset" {
  written =
    each("2027-03-01T09:00", "2027-03-01 09:00:00", "2027-03-01T08:00Z", "2027-03-01T03:00-05:00")
  expect read(written, berlin()) == utc("2027-03-01T08:00")
  expect read("2027-03-01T24:00", berlin()) == utc("2027-03-01T23:00")
}

test "a time that isn't one whole minute is refused" {
  expect read(each("", "2027-03-01", "09:00", "2027-02-30T09:00"), berlin()) fails :malformed
  expect read(
    each("2027-03-01T09:00:30", "2027-03-01T09:00:00.0001"),
    berlin(),
  ) fails :partial_minute
  expect read(each("0000-06-01T00:00Z", "9999-12-31T00:00"), berlin()) fails :out_of_range
  expect read("2027-03-28T02:30", berlin()) fails :skipped
  expect read("2027-10-31T02:30", berlin()) fails :ambiguous
}

// Some of these dates and offsets have a 60 of their own.
test "in every form, a time is read just when its seconds are zero" {
  (date, colon) = each(
    ("2060-02-29T", ":"),
    ("2060-02-29t", ":"),
    ("2060-02-29 ", ":"),
    ("2060-060T", ":"),
    ("2060-W09-7T", ":"),
    ("20600229T", ""),
  )
  offset = each("+06:00", "+06:00[Etc/GMT-6]")
  expect read("{date}06{offset}", berlin()) == utc("2060-02-29T00:00")
  for (hour, minute) in [("06", "00"), ("16", "06"), ("23", "59")] {
    start = "{date}{hour}{colon}{minute}"
    meant = utc("2060-02-29T{hour}:{minute}") - 6 * 60
    expect read("{start}{offset}", berlin()) == meant
    for seconds in 0..=60 {
      for fraction in ["", ".000", ",0", ".60"] {
        written = "{start}{colon}{seconds.zero_pad(2)}{fraction}{offset}"
        if seconds == 0 and fraction != ".60" {
          expect read(written, berlin()) == meant
        } else {
          expect read(written, berlin()) fails :partial_minute
        }
      }
    }
  }
}

fn problem_with(written: Str) -> Text {
  _ = read(written, berlin()) catch problem { return problem.message }
  "nothing"
}

test "in every form, an offset is read just when it's from -12:00 to +14:00" {
  start = each("2027-03-04T15:00", "2027-03-04 15:00:00 ", "2027-W09-4T15:00:00.0")
  (sign, direction) = each(("+", 1), ("-", -1))
  for size in 0..100 * 60 {
    (hh, mm) = ((size / 60).zero_pad(2), (size % 60).zero_pad(2))
    var forms: List<Text> = ["{hh}:{mm}", "{hh}{mm}", "{hh}:{mm}[Etc/GMT-6]"]
    if mm == "00" { forms.push(hh) }
    offset = direction * size
    for form in forms {
      written = "{start}{sign}{form}"
      if -720 <= offset <= 840 {
        expect read(written, berlin()) == utc("2027-03-04T15:00") - offset
      } else {
        expect problem_with(written) == "must have an offset from -12:00 to +14:00"
      }
    }
  }
}

test "the limits are on the year as it's written" {
  expect read("2199-12-31T24:00", berlin()) == utc("2199-12-31T23:00")
  expect read("2199-12-31T23:00-05:00", berlin()) == utc("2200-01-01T04:00")
  expect read("1900-01-01T00:00", berlin()) == utc("1899-12-31T23:00")
  outside =
    each("1899-12-31T24:00", "2200-01-01T00:00+14:00", "2200-W01-1T08:00", "22000101T0800+01:00")
  expect read(outside, berlin()) fails :out_of_range
}

test "a year outside the limits is named, however many digits it has" (drawn: Int) {
  rest = each("-03-04T15:00", "-02-29 15:00:00Z", "-W53-4T15:00+01:00", "-063T15:00")
  var years: List<Text> = ["2", "27", "027", "20277", "22027", "+20277", "-2027", "2027".repeat(9)]
  if not (1900 <= drawn <= 2199) and "{drawn}".size != 4 { years.push("{drawn}") }
  for year in years { expect read("{year}{rest}", berlin()) fails :out_of_range }
}

test "a time that's wrong in another way isn't blamed on its year or its offset" {
  written = each(
    "04-03-2027T15:00",
    "-03-04T15:00",
    "--03-04T15:00",
    "02027-03-04T15:00",
    "20270304T15:00",
    "20277-03-04",
    "15:00-24:00",
    "Thu 2027-03-25T15:00",
    "2027-03-04T15:00+01:60",
    "2027-03-04T15:00-",
  )
  expect read(written, berlin()) fails :malformed
}

// Berlin's clocks weren't a whole number of minutes from UTC in the year 27.
test "a wrong year is named before what the clocks did in it" {
  expect read(each("0027-03-01T08:00", "2227-03-25T02:30"), berlin()) fails :out_of_range
}

test "a time reads back, even as the clocks change" {
  start = utc(each("2027-03-27T22:00", "2027-10-30T22:00"))
  for minute in start..start + 6 * 60 { expect read(text(minute, berlin()), berlin()) == minute }
}

expect text(utc("2027-03-01T08:00"), berlin()) == "2027-03-01 09:00"
expect text(utc("2027-10-31T01:30"), berlin()) == "2027-10-31 02:30+01:00"
