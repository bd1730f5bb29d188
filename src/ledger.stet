// Bills records month by month, and corrects the months that were invoiced by older records.
part lemmas/invoices

import ./bills { Bill, Correction, TooLarge, cents_in, has_bill, is_by_group, total_for }
import ./calendar { Calendar, Month, month_numbered, number_of }
import ./promises
import ./records { Records, is_timeline_of }
import ./spans { Span }
import ./tariff { Money }
import ./timeline { Clash, Stretch }

// Every month's bills, by one set of records.
pub type Ledger { months: Map<Month, List<Bill>> = Map() }
  claim every _, all in @months {
    is_by_group(all) and every bill in all { bill.corrections.is_empty() }
  }

// Fails for a clash, or a bill that's too large, in any month.
pub fn of(records: Records) -> Ledger fails Clash | TooLarge {
  claim if succeeds {
    every month: Month { are_owed(result.bills(month), records, month) }
  }

  claim if succeeds {
    every minute: Int { promises.is_undisputed(records, minute) }
  }

  claim if fails Clash(clash) { promises.has_clash(records, clash) }
  claim if fails TooLarge(bill) {
    any month: Month {
      records.calendar.span_of(month) is some(period)
        and promises.owes_too_much(records, period, bill.group)
    }
  }

  stretches = records.stretches()
  var ledger = Ledger {}
  months = months_around(stretches)
  for at, month in months {
    invariant every done, all in ledger.months { are_owed(all, records, done) }
    invariant every done in months[..at] {
      ledger.months.has(done) or records.calendar.span_of(done) is none
    }

    period = records.calendar.span_of(month) else continue
    ledger.months[month] = bills.for_period(stretches, records, period)
  }

  prove every month: Month {
    if not ledger.months.has(month) { are_owed([], records, month) }
  } by {
    nothing_is_owed(records, stretches, month)
  }

  ledger
}

// Whether these are just the bills that the records owe for a month's minutes.
pub spec fn are_owed(all: [Bill], records: Records, month: Month) -> Bool {
  period = records.calendar.span_of(month) else return all.is_empty()
  bills.are_bills_for(all, records, period)
}

spec fn touches(stretches: [Stretch], clocks: Calendar, month: Month) -> Bool {
  any stretch in stretches {
    any minute in stretch.span.from..stretch.span.to { clocks.is_in(month, minute) }
  }
}

proof fn nothing_is_owed(records: Records, stretches: [Stretch], month: Month) {
  require is_timeline_of(records, stretches)
  claim touches(stretches, records.calendar, month) or are_owed([], records, month)

  if not touches(stretches, records.calendar, month)
      and records.calendar.span_of(month) is some(period) {
    bills.unclaimed_time_has_no_bills(records, period)
  }
}

fn months_around(stretches: [Stretch]) -> List<Month> {
  proved require timeline.is_in_order(stretches)
  claim every clocks: Calendar {
    every month: Month {
      if touches(stretches, clocks, month) { result.has(month) }
    }
  }

  first = stretches.first() else return []
  calendar.months_around(Span { from: first.span.from, to: stretches[stretches.size - 1].span.to })
}

// Returns a bill for each group that has a line in the month, sorted by group.
pub fn Ledger.bills(self, month: Month) -> List<Bill> { @months.get(month) else [] }

// Returns the month's bills, with a correction wherever a group's total for an earlier month
// differs from that in `billed`, which is the ledger that the previous month was invoiced by.
pub fn Ledger.corrected_bills(self, month: Month, billed: Ledger) -> List<Bill> fails TooLarge {
  spec end = number_of(month)
  claim if succeeds {
    is_by_group(result) and is_settled(result, self, billed, month)
  }

  claim if succeeds {
    every bill in result {
      bills.keeps_lines(bill, @bills(month))
        and are_due(bill.corrections, self, billed, bill.group, end)
    }
  }

  claim if succeeds {
    every group: Text {
      has_bill(result, group)
        == (has_bill(@bills(month), group) or not are_due([], self, billed, group, end))
    }
  }

  claim if fails TooLarge(bill) {
    paid = billed.total_between(bill.group, 0, end)
    bills.is_too_large(@total_between(bill.group, 0, end + 1) - paid)
  }

  corrections = @corrections(month, billed)
  prove every group: Text {
    cents_in(corrections.get(group) else [])
      == @total_between(group, 0, end) - billed.total_between(group, 0, end)
  } by {
    due_lines_add_up(corrections.get(group) else [], self, billed, group, end)
  }

  bills.corrected(@bills(month), corrections)
}

// A group's total for the month with this number, in cents.
pub spec fn Ledger.total(self, group: Text, number: Int) -> Int {
  opaque
  total_for(@months.get(month_numbered(number)) else [], group)
}

pub spec fn Ledger.total_between(self, group: Text, first: Int, end: Int) -> Int {
  range_list(first, end).sum(number => @total(group, number))
}

pub spec fn change(now: Ledger, billed: Ledger, group: Text, number: Int) -> Int {
  now.total(group, number) - billed.total(group, number)
}

// Whether the lines are, in order, just the group's changes in the months before the one numbered
// `end`.
pub spec fn are_due(
  lines: [Correction],
  now: Ledger,
  billed: Ledger,
  group: Text,
  end: Int,
) -> Bool {
  (every i in 0..lines.size {
    every j in 0..i { number_of(lines[j].month) < number_of(lines[i].month) }
  })
    and (every line in lines {
      number = number_of(line.month)
      number < end and line.amount != 0 and line.amount.units == change(now, billed, group, number)
    })
    and every number in 0..end {
      change(now, billed, group, number) == 0
        or any line in lines { number_of(line.month) == number }
    }
}

// Whether a group that had paid its earlier totals by `billed` has, with this month's invoice, paid
// all of its totals by `now`.
pub spec fn is_settled(invoices: [Bill], now: Ledger, billed: Ledger, month: Month) -> Bool {
  every group: Text {
    billed.total_between(group, 0, number_of(month)) + total_for(invoices, group)
      == now.total_between(group, 0, number_of(month) + 1)
  }
}

// Returns each group's corrections, earliest first.
fn Ledger.corrections(self, chosen: Month, billed: Ledger) -> Map<Text, List<Correction>> {
  claim every group: Text {
    are_due(result.get(group) else [], self, billed, group, number_of(chosen))
  }

  claim every _, lines in result { not lines.is_empty() }

  var found = Map<Text, List<Correction>>()
  first = (@months.keys() + billed.months.keys()).min() else return found
  last = chosen.plus_months(-1) else return found
  for at, month in calendar.months_through(first, last) {
    invariant every group: Text {
      are_due(found.get(group) else [], self, billed, group, number_of(first) + at)
    }

    invariant every _, lines in found { not lines.is_empty() }

    changed = changes(@bills(month), billed.bills(month))
    prove every group: Text {
      (changed.get(group)?.units else 0) == change(self, billed, group, number_of(month))
    }

    add_corrections(edit found, month, changed)
  }

  found
}

fn add_corrections(
  edit found: Map<Text, List<Correction>>,
  month: Month,
  changed: Map<Text, Money>,
) {
  proved require every _, lines in found { not lines.is_empty() }
  claim every _, lines in found { not lines.is_empty() }
  claim every group: Text {
    (before, amount) = ((old found).get(group) else [], changed.get(group) else 0)
    (found.get(group) else [])
      == if amount == 0 { before } else { before + [Correction { month, amount }] }
  }

  for group, amount in changed {
    if amount != 0 {
      found.get_or_insert(group, []).push(Correction { month, amount })
    }
  }
}

// Returns each group's total in `now`, less its total in `then`.
fn changes(now: [Bill], then: [Bill]) -> Map<Text, Money> {
  claim every group: Text {
    (result.get(group)?.units else 0) == total_for(now, group) - total_for(then, group)
  }

  var found = Map<Text, Money>()
  for bill in now { found.get_or_insert(bill.group, 0) += bill.total }
  for bill in then { found.get_or_insert(bill.group, 0) -= bill.total }
  found
}
