// Bills records month by month, and corrects the months that were invoiced by older records.
import ./bills { Bill, Correction, TooLarge }
import ./calendar { Month }
import ./records { Records }
import ./spans { Span }
import ./tariff { Money }
import ./timeline { Clash, Stretch }

// Every month's bills, by one set of records.
pub type Ledger { months: Map<Month, List<Bill>> = Map() }

// Fails for a clash, or a bill that's too large, in any month.
pub fn of(records: Records) -> Ledger fails Clash | TooLarge {
  stretches = records.stretches()
  var ledger = Ledger {}
  for month in months_around(stretches) {
    period = records.calendar.span_of(month) else continue
    ledger.months[month] = bills.for_period(stretches, records, period)
  }

  ledger
}

fn months_around(stretches: [Stretch]) -> List<Month> {
  first = stretches.first() else return []
  calendar.months_around(Span { from: first.span.from, to: stretches[stretches.size - 1].span.to })
}

// Returns a bill for each group that has a line in the month, sorted by group.
pub fn Ledger.bills(self, month: Month) -> List<Bill> { @months.get(month) else [] }

// Returns the month's bills, with a correction wherever a group's total for an earlier month
// differs from that in `billed`, which is the ledger that the previous month was invoiced by.
pub fn Ledger.corrected_bills(self, month: Month, billed: Ledger) -> List<Bill> fails TooLarge {
  bills.corrected(@bills(month), @corrections(month, billed))
}

// Returns each group's corrections, earliest first.
fn Ledger.corrections(self, chosen: Month, billed: Ledger) -> Map<Text, List<Correction>> {
  var found = Map<Text, List<Correction>>()
  first = (@months.keys() + billed.months.keys()).min() else return found
  last = chosen.plus_months(-1) else return found
  for month in first.through(last) {
    for group, amount in changes(@bills(month), billed.bills(month)) {
      if amount != 0 {
        found.get_or_insert(group, []).push(Correction { month, amount })
      }
    }
  }

  found
}

// Returns each group's total in `now`, less its total in `then`.
fn changes(now: [Bill], then: [Bill]) -> Map<Text, Money> {
  var found = Map<Text, Money>()
  for bill in now { found.get_or_insert(bill.group, 0) += bill.total }
  for bill in then { found.get_or_insert(bill.group, 0) -= bill.total }
  found
}
