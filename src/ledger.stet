// Bills records month by month, and corrects the months that were invoiced by older records.
import ./bills { Bill, Correction, TooLarge }
import ./calendar { Calendar, Month }
import ./promises
import ./records { Records, is_timeline_of }
import ./spans { Span }
import ./tariff { Money }
import ./timeline { Clash, Stretch }

// Every month's bills, by one set of records.
pub type Ledger { months: Map<Month, List<Bill>> = Map() }

// Fails for a clash, or a bill that's too large, in any month.
pub fn of(records: Records) -> Ledger fails Clash | TooLarge {
  claim if succeeds {
    every month: Month { are_owed(result.bills(month), records, month) }
  }

  claim if succeeds {
    every minute: Int { promises.is_undisputed(records, minute) }
  }

  claim if fails Clash(clash) { promises.has_clash(records, clash) }
  claim if fails TooLarge(bill) {
    any month: Month {
      records.calendar.span_of(month) is some(period)
        and promises.owes_too_much(records, period, bill.group)
    }
  }

  stretches = records.stretches()
  var ledger = Ledger {}
  months = months_around(stretches)
  for at, month in months {
    invariant every done, all in ledger.months { are_owed(all, records, done) }
    invariant every done in months[..at] {
      ledger.months.has(done) or records.calendar.span_of(done) is none
    }

    period = records.calendar.span_of(month) else continue
    ledger.months[month] = bills.for_period(stretches, records, period)
  }

  prove every month: Month {
    if not ledger.months.has(month) { are_owed([], records, month) }
  } by {
    nothing_is_owed(records, stretches, month)
  }

  ledger
}

// Whether these are just the bills that the records owe for a month's minutes.
pub spec fn are_owed(all: [Bill], records: Records, month: Month) -> Bool {
  period = records.calendar.span_of(month) else return all.is_empty()
  bills.are_bills_for(all, records, period)
}

spec fn touches(stretches: [Stretch], clocks: Calendar, month: Month) -> Bool {
  any stretch in stretches {
    any minute in stretch.span.from..stretch.span.to { clocks.is_in(month, minute) }
  }
}

proof fn nothing_is_owed(records: Records, stretches: [Stretch], month: Month) {
  require is_timeline_of(records, stretches)
  claim touches(stretches, records.calendar, month) or are_owed([], records, month)

  if not touches(stretches, records.calendar, month)
      and records.calendar.span_of(month) is some(period) {
    bills.unclaimed_time_has_no_bills(records, period)
  }
}

fn months_around(stretches: [Stretch]) -> List<Month> {
  proved require timeline.is_in_order(stretches)
  claim every clocks: Calendar {
    every month: Month {
      if touches(stretches, clocks, month) { result.has(month) }
    }
  }

  first = stretches.first() else return []
  calendar.months_around(Span { from: first.span.from, to: stretches[stretches.size - 1].span.to })
}

// Returns a bill for each group that has a line in the month, sorted by group.
pub fn Ledger.bills(self, month: Month) -> List<Bill> { @months.get(month) else [] }

// Returns the month's bills, with a correction wherever a group's total for an earlier month
// differs from that in `billed`, which is the ledger that the previous month was invoiced by.
pub fn Ledger.corrected_bills(self, month: Month, billed: Ledger) -> List<Bill> fails TooLarge {
  bills.corrected(@bills(month), @corrections(month, billed))
}

// Returns each group's corrections, earliest first.
fn Ledger.corrections(self, chosen: Month, billed: Ledger) -> Map<Text, List<Correction>> {
  var found = Map<Text, List<Correction>>()
  first = (@months.keys() + billed.months.keys()).min() else return found
  last = chosen.plus_months(-1) else return found
  for month in first.through(last) {
    for group, amount in changes(@bills(month), billed.bills(month)) {
      if amount != 0 {
        found.get_or_insert(group, []).push(Correction { month, amount })
      }
    }
  }

  found
}

// Returns each group's total in `now`, less its total in `then`.
fn changes(now: [Bill], then: [Bill]) -> Map<Text, Money> {
  var found = Map<Text, Money>()
  for bill in now { found.get_or_insert(bill.group, 0) += bill.total }
  for bill in then { found.get_or_insert(bill.group, 0) -= bill.total }
  found
}
