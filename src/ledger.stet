// Bills records month by month.
import ./bills { Bill, TooLarge }
import ./calendar { Month }
import ./records { Records }
import ./spans { Span }
import ./timeline { Clash, Stretch }

// Every month's bills, by one set of records.
pub type Ledger { months: Map<Month, List<Bill>> = Map() }

// Fails for a clash, or a bill that's too large, in any month.
pub fn of(records: Records) -> Ledger fails Clash | TooLarge {
  stretches = records.stretches()
  var ledger = Ledger {}
  for month in months_around(stretches) {
    period = records.calendar.span_of(month) else continue
    ledger.months[month] = bills.for_period(stretches, records, period)
  }

  ledger
}

fn months_around(stretches: [Stretch]) -> List<Month> {
  first = stretches.first() else return []
  calendar.months_around(Span { from: first.span.from, to: stretches[stretches.size - 1].span.to })
}

// Returns a bill for each group that has a line in the month, sorted by group.
pub fn Ledger.bills(self, month: Month) -> List<Bill> { @months.get(month) else [] }
