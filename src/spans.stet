// Whole minutes, and spans of them. All billing is done in these, whatever the local clocks show.

// Minutes since 1970 in UTC, in the years 1 to 9998. That leaves a year at each end of what a date
// can hold, so the local days around any minute have dates.
pub type Minute = Int where first_minute <= it <= last_minute

pub const first_minute = -1_035_593_280
pub const last_minute = 4_222_846_080

// The minutes from `from` up to, but not including, `to`.
pub data Span { from: Minute, to: Minute } where from < to

pub const all_time = Span { from: first_minute, to: last_minute }

pub fn moment(minute: Minute) -> Moment { Moment.from_seconds(minute * 60) }

pub fn Span.minutes(self) -> Int { @to - @from }

pub fn Span.has(self, minute: Int) -> Bool { @from <= minute < @to }

pub spec fn Span.covers(self, other: Span) -> Bool { @from <= other.from and other.to <= @to }

// Returns the minutes of this span that are in `from..to`, or none if there aren't any.
pub fn Span.part(self, from: Int, to: Int) -> Span? {
  claim every minute: Int {
    (result is some(part) and part.has(minute)) == (@has(minute) and from <= minute < to)
  }

  start = max(@from, from)
  end = min(@to, to)
  if start < end { Span { from: start, to: end } } else { none }
}

pub spec fn is_in_order(all: [Span]) -> Bool {
  every i in 0..all.size {
    every j in i + 1..all.size { all[i].to <= all[j].from }
  }
}

pub spec fn is_in_any(all: [Span], minute: Int) -> Bool {
  any span in all { span.has(minute) }
}

// Returns the parts of this span that none of the others has. Those may overlap, in any order.
internal fn Span.without(self, others: [Span]) -> List<Span> {
  claim is_in_order(result)
  claim every minute: Int {
    is_in_any(result, minute) == (@has(minute) and not is_in_any(others, minute))
  }

  sorted = others.sorted_by(other => other.from)
  var parts = List<Span>(), from = @from
  for at, other in sorted {
    invariant is_in_order(parts) and every part in parts { part.to <= from }
    invariant every done in sorted[..at] { done.to <= from }
    invariant every minute: Int {
      is_in_any(parts, minute) == (minute < from and @has(minute) and not is_in_any(sorted, minute))
    }

    if @part(from, other.from) is some(part) { parts.push(part) }
    from = max(from, other.to)
  }

  if @part(from, @to) is some(part) { parts.push(part) }
  parts
}
