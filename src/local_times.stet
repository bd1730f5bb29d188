// Reads and writes minutes as the facility's clocks show them.
import zone { Zone }
import ./spans { Minute }

pub table Problem | message: Str {
  malformed       | "must be a date and a time, such as 2027-03-01T08:00"
  partial_minute  | "must be a whole minute"
  out_of_range    | "must be in the years 1900 to 2199"
  wrong_offset    | "must have an offset from -12:00 to +14:00"
  skipped         | "never happens, because the clocks go forward"
  ambiguous       | "happens twice, because the clocks go back, so add its offset, such as +01:00"
}

// Reads an ISO 8601 time. It's local unless it has an offset.
pub fn read(text: Str, clocks: Zone) -> Minute {
  // A date alone could mean either end of that day, and the bills would differ.
  if not text.has(':') { fail Problem.malformed }
  parsed = zone.parse_iso8601(text) else fail why_unparsed(text)

  // The year is read from the text, since 24:00 or a week date may be parsed into another one.
  if not is_allowed_year(text.first_bytes(4)) { fail Problem.out_of_range }
  if has_leap_second(text) { fail Problem.partial_minute }
  moment = match parsed.moment_in(clocks) {
    :unique(only) => only
    :ambiguous(_, _) => fail Problem.ambiguous
    :skipped(_, _) => fail Problem.skipped
  }

  if moment.ms() % 60_000 != 0 or parsed.extra_nanos != 0 { fail Problem.partial_minute }

  // Any other is most likely a range of hours, as in 15:00-18:00.
  if parsed.offset is some(seconds) and not (-12 * 3600 <= seconds <= 14 * 3600) {
    fail Problem.wrong_offset
  }

  Minute.of(moment.ms() / 60_000) else panic("every minute of those years is a Minute")
}

const date_ends = ascii_set("Tt ")
const clock_chars = ascii_set("0123456789:")
const year_chars = ascii_set("0123456789")
const signs = ascii_set("+-")

// The parser gives no reason when it refuses a time.
fn why_unparsed(text: Str) -> Problem {
  if has_wrong_year(text) { return :out_of_range }
  if has_day_long_offset(text) { :wrong_offset } else { :malformed }
}

// Whether a time's year is outside the limits, and another would let it be parsed. The parser only
// takes years of four digits.
fn has_wrong_year(text: Str) -> Bool {
  start = text.skip(0, signs)
  end = text.skip(start, year_chars)

  // 2020 has every date, since it has a leap day and 53 weeks.
  start < end
    and not is_allowed_year(text[..end])
    and zone.parse_iso8601("2020{text[end..]}") is not none
}

fn is_allowed_year(year: Str) -> Bool { year.to_int() is some(1900..=2199) }

// Whether a time is followed by an offset of 24 hours or more, as in 18:00-24:00.
fn has_day_long_offset(text: Str) -> Bool {
  start = text.find_in(date_ends) else return false
  sign = start + (text[start..].find_in(signs) else return false)
  text[sign + 1..].first_bytes(2).to_int() is some(24..=99)
    and zone.parse_iso8601(text[..sign].trim_end()) is not none
}

// Whether an ISO 8601 time has 60 seconds, which the parser turns into the next whole minute.
fn has_leap_second(text: Str) -> Bool {
  start = (text.find_in(date_ends) else return false) + 1
  digits = text[start..text.skip(start, clock_chars)].replace(":", "")
  digits.size == 6 and digits.ends_with("60")
}

// Adds the offset only to a time that happens twice.
pub fn text(minute: Minute, clocks: Zone) -> Text {
  moment = spans.moment(minute)
  is_unique = clocks.to_moment(clocks.to_local(moment)) is :unique(_)
  clocks.format(if is_unique { "%F %H:%M" } else { "%F %H:%M%:z" }, moment)
}
