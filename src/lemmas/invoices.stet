// Why a group's invoices add up to its totals by the latest records.
part of ledger

// Each month from `first` on is invoiced by its own ledger. The first has no corrections, and the
// others are what `corrected_bills` claims to return, given the ledger before.
pub proof fn invoices_add_up(ledgers: [Ledger], invoices: [List<Bill>], first: Month, group: Text) {
  spec start = number_of(first)

  require ledgers.size > 0, invoices.size == ledgers.size, start + ledgers.size <= 120_000

  spec latest = ledgers[ledgers.size - 1]

  require ledgers[0].total_between(group, 0, start) == 0, latest.total_between(group, 0, start) == 0
  require invoices[0] == ledgers[0].bills(first)
  require every i in 1..ledgers.size {
    is_settled(invoices[i], ledgers[i], ledgers[i - 1], month_numbered(start + i))
  }

  claim invoices.sum(all => total_for(all, group))
    == latest.total_between(group, start, start + ledgers.size)

  paid_so_far(ledgers, invoices, start, group, ledgers.size)
}

proof fn paid_so_far(
  ledgers: [Ledger],
  invoices: [List<Bill>],
  start: Int,
  group: Text,
  count: Int,
) {
  require 0 < count <= ledgers.size, invoices.size == ledgers.size, 0 <= start <= 120_000 - count
  require total_for(invoices[0], group) == ledgers[0].total_between(group, 0, start + 1)
  require every i in 1..count {
    is_settled(invoices[i], ledgers[i], ledgers[i - 1], month_numbered(start + i))
  }

  decreases count
  claim invoices[..count].sum(all => total_for(all, group))
    == ledgers[count - 1].total_between(group, 0, start + count)

  if count > 1 { paid_so_far(ledgers, invoices, start, group, count - 1) }
}

proof fn due_lines_add_up(lines: [Correction], now: Ledger, billed: Ledger, group: Text, end: Int) {
  require end >= 0, are_due(lines, now, billed, group, end)
  decreases end
  claim cents_in(lines) == now.total_between(group, 0, end) - billed.total_between(group, 0, end)

  if lines.last() is some(last) and number_of(last.month) == end - 1 {
    due_lines_add_up(lines[..lines.size - 1], now, billed, group, end - 1)
  } else if end > 0 {
    due_lines_add_up(lines, now, billed, group, end - 1)
  }
}
