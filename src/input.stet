// Reads the manager's records from JSON, such as examples/march.json.
import json { Json }
import time
import tzdata
import zone { Zone }
import ./calendar { Calendar, Weekday }
import ./local_times { ClockTime, time_of_day }
import ./names { Name, as_seen, spelling_key }
import ./records { Occupancy, Records, Reservation }
import ./spans { Minute, Span }
import ./tariff { Tariff }

// `path` says where the value is, as in reservations[2].from. It's empty for the whole file.
pub data Invalid { path: Text, reason: Text }

// A longer record most likely has a mistyped year.
const max_days = 360

data File is Json {
  time_zone: Text,
  staffing: Staffing,
  tariff: Tariff,
  reservations: List<WrittenReservation> = [],
  occupancy: List<WrittenOccupancy> = [],
  fan_runs: List<WrittenSpan> = [],
  faults: List<WrittenSpan> = [],
}

data Staffing {
  working_days: List<Weekday>,
  opens: ClockTime,
  closes: ClockTime,
  holidays: List<time.Date> = [],
}

data WrittenReservation { id: Name, group: Name, from: Text, to: Text, canceled_at: Text? }
data WrittenOccupancy { group: Name, from: Text, to: Text }
data WrittenSpan { from: Text, to: Text }

type Reader {
  clocks: Zone,
  ids: Set<Text> = Set(),
  spellings: Map<Text, Text> = Map(),  // Each group's name as first written, by its spelling key.
}

// Whether a span lasts no more than the 8,640 hours that a file may give it.
spec fn is_within_limit(span: Span) -> Bool { span.to - span.from <= 8640 * 60 }

// Fails with Invalid at the first mistake. An unknown field is one, since a misspelled "faults" or
// "canceled_at" would otherwise overcharge.
pub fn read(source: [u8]) -> Records {
  claim if succeeds {
    (every reservation in result.reservations { is_within_limit(reservation.span) })
      and (every stay in result.occupancy { is_within_limit(stay.span) })
      and (every run in result.fan_runs { is_within_limit(run) })
      and (every fault in result.faults { is_within_limit(fault) })
  }

  file = json.decode_strict<File>(source) catch e {
    fail Invalid { path: e.path, reason: "{e.reason}" }
  }

  clocks = tzdata.load(file.time_zone)
    else fail Invalid { path: "time_zone", reason: "must be a zone's name, such as Europe/Berlin" }
  calendar = Calendar {
    zone: clocks,
    working_days: file.staffing.working_days,
    holidays: Set.of(file.staffing.holidays),
    opens: time_of_day(file.staffing.opens),
    closes: time_of_day(file.staffing.closes),
  }

  var reader = Reader { clocks }, found = Records { calendar, tariff: file.tariff }
  for i, written in file.reservations {
    found.reservations.push(reader.reservation("reservations[{i}]", written))
  }

  for i, written in file.occupancy {
    found.occupancy.push(reader.occupancy("occupancy[{i}]", written))
  }

  for i, run in file.fan_runs {
    found.fan_runs.push(reader.span("fan_runs[{i}]", run.from, run.to))
  }

  for i, fault in file.faults {
    found.faults.push(reader.span("faults[{i}]", fault.from, fault.to))
  }

  found
}

fn Reader.reservation(edit self, path: Str, written: WrittenReservation) -> Reservation {
  if not @ids.add(written.id) {
    fail Invalid { path: "{path}.id", reason: "is the id of an earlier reservation" }
  }

  Reservation {
    id: written.id,
    group: @group(path, written.group),
    span: @span(path, written.from, written.to),
    canceled_at: if written.canceled_at is some(at) {
      @minute("{path}.canceled_at", at)
    } else {
      none
    },
  }
}

fn Reader.occupancy(edit self, path: Str, written: WrittenOccupancy) -> Occupancy {
  Occupancy { group: @group(path, written.group), span: @span(path, written.from, written.to) }
}

// Two spellings would count as two groups, and one would seem to displace the other.
fn Reader.group(edit self, path: Str, name: Text) -> Text {
  first = @spellings.get_or_insert(spelling_key(name), name)
  if first == name { return name }
  hint = if as_seen(first) == as_seen(name) {
    ", with other spaces or unseen characters"
  } else {
    ""
  }

  fail Invalid { path: "{path}.group", reason: "is spelled {json.quote(first)} elsewhere{hint}" }
}

fn Reader.span(self, path: Str, from: Str, to: Str) -> Span {
  claim if succeeds { is_within_limit(result) }

  start = @minute("{path}.from", from)
  end = @minute("{path}.to", to)
  if end <= start {
    fail Invalid { path: "{path}.to", reason: "must be after from" }
  }

  if end - start > max_days * 24 * 60 {
    fail Invalid { path: "{path}.to", reason: "must be at most {max_days} days after from" }
  }

  Span { from: start, to: end }
}

fn Reader.minute(self, path: Str, text: Str) -> Minute {
  local_times.read(text, @clocks) catch problem { fail Invalid { path, reason: problem.message } }
}
