// Reads and writes times as the facility's clocks show them.
import time
import zone { LocalResult, ParsedTime, Zone }
import ./calendar { Month }
import ./spans { Minute }

pub table Problem | message: Str {
  malformed       | "must be a date and a time, such as 2027-03-01T08:00"
  partial_minute  | "must be a whole minute"
  out_of_range    | "must be in the years 1900 to 2199"
  wrong_offset    | "must have an offset from -12:00 to +14:00"
  skipped         | "never happens, because the clocks go forward"
  ambiguous       | "happens twice, because the clocks go back, so add its offset, such as +01:00"
}

// The message of a `where` has to be a literal, so these two can't take theirs from Problem.
internal type AllowedMonth = Month
  where is_allowed_year(it.year), "must be in the years 1900 to 2199"

// This is checked as it's written, since a TimeOfDay drops whatever is below a millisecond.
internal type ClockTime = Text
  where time.TimeOfDay.parse(it) is not none, "must be a time of day, such as 09:30",
    has_zero_seconds(it), "must be a whole minute"

const date_ends = ascii_set("Tt ")
const clock_chars = ascii_set("0123456789:")
const year_chars = ascii_set("0123456789")
const signs = ascii_set("+-")

fn is_allowed_year(year: Int?) -> Bool { year is some(1900..=2199) }

// Reads an ISO 8601 time. It's local unless it has an offset.
pub fn read(text: Str, clocks: Zone) -> Minute {
  // A date alone could mean either end of that day, and the bills would differ.
  if not text.has(':') { fail Problem.malformed }

  // The parser hides some mistakes, and refuses others without a reason, so each check needs the
  // text too.
  parsed = zone.parse_iso8601(text)
  if has_wrong_year(text, parsed) { fail Problem.out_of_range }
  moments = parsed.map(found => found.moment_in(clocks))
  if has_partial_minute(text, parsed, moments) { fail Problem.partial_minute }
  if has_wrong_offset(text, parsed) { fail Problem.wrong_offset }
  match moments else fail Problem.malformed {
    :unique(only) =>
      Minute.of(only.ms() / 60_000) else panic("every minute of those years is a Minute")
    :ambiguous(_, _) => fail Problem.ambiguous
    :skipped(_, _) => fail Problem.skipped
  }
}

// The year is read from the text, since 24:00 or a week date may be parsed into another one.
fn has_wrong_year(text: Str, parsed: ParsedTime?) -> Bool {
  if parsed is not none { return not is_allowed_year(text.first_bytes(4).to_int()) }

  // The parser only takes years of four digits, so see whether another year would do. 2020 has
  // every date, since it has a leap day and 53 weeks.
  start = text.skip(0, signs)
  end = text.skip(start, year_chars)
  start < end
    and not is_allowed_year(text[..end].to_int())
    and zone.parse_iso8601("2020{text[end..]}") is not none
}

fn has_partial_minute(text: Str, parsed: ParsedTime?, moments: LocalResult?) -> Bool {
  nanos = parsed?.extra_nanos else return false
  if moments is some(:unique(only)) and (only.ms() % 60_000 != 0 or nanos != 0) { return true }

  // The parser turns 60 seconds into the next whole minute.
  start = (text.find_in(date_ends) else return false) + 1
  digits = text[start..text.skip(start, clock_chars)].replace(":", "")
  digits.size == 6 and digits.ends_with("60")
}

// An offset that no place has is most likely a range of hours, as in 15:00-18:00.
fn has_wrong_offset(text: Str, parsed: ParsedTime?) -> Bool {
  if parsed is some(found) {
    return found.offset is some(seconds) and not (-12 * 3600 <= seconds <= 14 * 3600)
  }

  // The parser refuses one of 24 hours or more, as in 18:00-24:00.
  start = text.find_in(date_ends) else return false
  sign = start + (text[start..].find_in(signs) else return false)
  text[sign + 1..].first_bytes(2).to_int() is some(24..=99)
    and zone.parse_iso8601(text[..sign].trim_end()) is not none
}

internal fn time_of_day(written: ClockTime) -> time.TimeOfDay {
  time.TimeOfDay.parse(written) else panic("every ClockTime is a time of day")
}

fn has_zero_seconds(clock: Str) -> Bool {
  seconds = clock.split(':').get(2) else return true
  seconds.bytes.all(c => c is '0' | '.')
}

// Adds the offset only to a time that happens twice.
pub fn text(minute: Minute, clocks: Zone) -> Text {
  moment = spans.moment(minute)
  is_unique = clocks.to_moment(clocks.to_local(moment)) is :unique(_)
  clocks.format(if is_unique { "%F %H:%M" } else { "%F %H:%M%:z" }, moment)
}
