// Adds up a timeline into one bill for each group.
part lemmas/minutes

import ./calendar { Month }
import ./promises { cents_owed, cents_owed_by, minutes_owed, owes_item, owes_too_much, rate_owed }
import ./records { Records, is_exact, is_timeline_of }
import ./rules { Charge, Item, Reason, Use, Waiver }
import ./spans { Span, all_time, first_minute, last_minute }
import ./tariff { Money, Rate, is_price, price }
import ./timeline { Clash, Stretch }

// All of a group's minutes of one use, in staffed or in unstaffed hours.
pub type ChargedLine {
  pub readonly use: Use,
  pub readonly is_staffed: Bool,
  pub readonly minutes: Size,
  pub readonly rate: Rate,
  pub readonly amount: Money,
}
  claim @amount >= 0 and is_price(@amount, @rate, @minutes, @use.percent())

pub data WaivedLine { reason: Reason, minutes: Size }

// How much an earlier month's total has changed since it was invoiced. A credit is negative.
pub data Correction { month: Month, amount: Money }

pub type Bill {
  pub readonly group: Text,
  pub readonly charged: List<ChargedLine> = [],
  pub readonly waived: List<WaivedLine> = [],
  pub readonly corrections: List<Correction> = [],
  pub readonly total: Money = 0,
}
  claim @total == @charged.sum(line => line.amount) + @corrections.sum(line => line.amount)

// The group owes more than Money can hold.
pub data TooLarge { group: Text }

// Returns a bill for each group that reserved or used the tunnel, sorted by group.
pub fn of(records: Records) -> List<Bill> fails Clash | TooLarge {
  claim if succeeds { are_bills_for(result, records, all_time) }
  claim if succeeds {
    every minute: Int { promises.is_undisputed(records, minute) }
  }

  claim if fails Clash(clash) { promises.has_clash(records, clash) }
  claim if fails TooLarge(bill) { owes_too_much(records, all_time, bill.group) }

  stretches = records.stretches()
  prove every item: Item {
    minutes_charged(stretches, item) == minutes_owed(records, all_time, item)
  } by {
    timeline_has_minutes_owed(records, stretches, item)
  }

  add_up(stretches, records, all_time)
}

// Returns the bills for just the minutes in `period`, from the records' whole timeline. A group
// gets one if it has a line.
internal fn for_period(stretches: [Stretch], records: Records, period: Span) -> List<Bill> {
  proved require is_timeline_of(records, stretches)
  claim if succeeds { are_bills_for(result, records, period) }
  claim if fails TooLarge(bill) { owes_too_much(records, period, bill.group) }

  pieces = timeline.cut(stretches, period)
  prove every item: Item {
    minutes_charged(pieces, item) == minutes_owed(records, period, item)
  } by {
    timeline_lists_owed(records, stretches, item)
    cut_has_minutes_owed(records, stretches, pieces, period, item)
  }

  add_up(pieces, records, period)
}

// Whether these are just the bills that are owed for the minutes in `period`. All that's owed has
// a line, nothing has two, and nothing else has one.
pub spec fn are_bills_for(bills: [Bill], records: Records, period: Span) -> Bool {
  opaque
  is_by_group(bills)
    and (every bill in bills { is_backed(bill, records, period) })
    and every item: Item {
      lines_for(bills, item) == if minutes_owed(records, period, item) > 0 { 1 } else { 0 }
    }
}

// Adds each group's corrections to its bill, or to a new one if it has none.
internal fn corrected(all: [Bill], corrections: Map<Text, List<Correction>>) -> List<Bill> {
  proved require is_by_group(all), every bill in all { bill.corrections.is_empty() }
  claim if succeeds { is_by_group(result) }
  claim if succeeds {
    every bill in result {
      bill.corrections == (corrections.get(bill.group) else []) and keeps_lines(bill, all)
    }
  }

  claim if succeeds {
    every group: Text {
      has_bill(result, group) == (has_bill(all, group) or corrections.has(group))
    }
  }

  claim if succeeds {
    every group: Text {
      total_for(result, group) == total_for(all, group) + cents_in(corrections.get(group) else [])
    }
  }

  claim if fails TooLarge(bill) {
    is_too_large(total_for(all, bill.group) + cents_in(corrections.get(bill.group) else []))
  }

  var bills = by_group(all)
  for group, lines in corrections {
    invariant every name, bill in bills {
      bill.group == name
        and keeps_lines(bill, all)
        and bill.corrections == if _rest.has(name) { [] } else { corrections.get(name) else [] }
    }

    invariant every name: Text {
      bills.has(name) == (has_bill(all, name) or (corrections.has(name) and not _rest.has(name)))
    }

    invariant every name: Text {
      total_for(bills.values(), name)
        == total_for(all, name)
          + if _rest.has(name) { 0 } else { cents_in(corrections.get(name) else []) }
    }

    bills.get_or_insert(group, Bill { group }).correct(lines)
  }

  bills.values().sorted_by(bill => bill.group[..])
}

fn by_group(all: [Bill]) -> Map<Text, Bill> {
  proved require is_by_group(all)
  claim result.values() == all
  claim every name, bill in result { bill.group == name and all.has(bill) }
  claim every name: Text { result.has(name) == has_bill(all, name) }

  Map.of(all, bill => (bill.group, bill))
}

pub spec fn has_bill(bills: [Bill], group: Text) -> Bool {
  any bill in bills { bill.group == group }
}

// Whether a bill has the charged and free lines of its group's bill in `before`, or else none.
pub spec fn keeps_lines(bill: Bill, before: [Bill]) -> Bool {
  if has_bill(before, bill.group) {
    any was in before {
      was.group == bill.group and was.charged == bill.charged and was.waived == bill.waived
    }
  } else {
    bill.charged.is_empty() and bill.waived.is_empty()
  }
}

// A group's total in cents. No bill counts as zero.
pub spec fn total_for(bills: [Bill], group: Text) -> Int {
  bills.sum(bill => if bill.group == group { bill.total.units } else { 0 })
}

pub spec fn is_too_large(cents: Int) -> Bool { cents < Int.min_value() or cents > Int.max_value() }

pub spec fn cents_in(lines: [Correction]) -> Int { lines.sum(line => line.amount.units) }

pub spec fn ChargedLine.item(self, group: Text) -> Item {
  Item { charge: Charge { group, use: @use }, is_staffed: @is_staffed }
}

// Whether the bills are sorted, with no group twice.
pub spec fn is_by_group(bills: [Bill]) -> Bool {
  every i in 0..bills.size {
    every j in i + 1..bills.size { bills[i].group < bills[j].group }
  }
}

// The number of lines for an item, in all of the bills.
pub spec fn lines_for(bills: [Bill], item: Item) -> Int { bills.sum(bill => bill.lines_for(item)) }

pub spec fn Bill.lines_for(self, item: Item) -> Int {
  @charged.count(line => line.item(@group) == item)
}

// Whether each line has just the minutes that the records owe for it, at the tariff's rate, and
// there are no corrections.
pub spec fn is_backed(bill: Bill, records: Records, period: Span) -> Bool {
  bill.corrections.is_empty()
    and every line in bill.charged { is_owed(line, line.item(bill.group), records, period) }
}

pub spec fn is_owed(line: ChargedLine, item: Item, records: Records, period: Span) -> Bool {
  line.minutes == minutes_owed(records, period, item)
    and line.rate.units == rate_owed(records.tariff, item)
    and line.amount.units == cents_owed(records, period, item)
}

spec fn minutes_charged(stretches: [Stretch], item: Item) -> Int {
  stretches.sum(stretch => if item_of(stretch) == item { stretch.span.minutes() } else { 0 })
}

fn item_of(stretch: Stretch) -> Item? {
  Item { charge: try stretch.scene.charge(), is_staffed: stretch.scene.is_staffed }
}

fn add_up(stretches: [Stretch], records: Records, period: Span) -> List<Bill> {
  proved require every item: Item {
    minutes_charged(stretches, item) == minutes_owed(records, period, item)
  }

  claim if succeeds { are_bills_for(result, records, period) }
  claim if fails TooLarge(bill) { owes_too_much(records, period, bill.group) }

  var bills = charge_groups(tally_charges(stretches), records, period)
  for waiver, minutes in tally_waivers(stretches) {
    invariant every name, bill in bills { bill.group == name and is_backed(bill, records, period) }
    invariant every item: Item {
      lines_for(bills.values(), item) == if minutes_owed(records, period, item) > 0 { 1 } else { 0 }
    }

    group = waiver.group
    line = WaivedLine { reason: waiver.reason, minutes }
    bills.get_or_insert(group, Bill { group }).waived.push(line)
  }

  sorted(bills.values())
}

// Returns the bills with just their charged lines, by group.
fn charge_groups(tally: Map<Item, Size>, records: Records, period: Span) -> Map<Text, Bill> {
  proved require every item, minutes in tally { minutes == minutes_owed(records, period, item) }
  claim if succeeds {
    every name, bill in result { bill.group == name and is_backed(bill, records, period) }
  }

  claim if succeeds {
    every item: Item {
      lines_for(result.values(), item) == if tally.has(item) { 1 } else { 0 }
    }
  }

  claim if fails TooLarge(bill) { owes_too_much(records, period, bill.group) }

  var bills = Map<Text, Bill>()
  charges = tally.entry_list()
  spec items = tally.keys()
  for at, entry in charges {
    invariant every item: Item {
      lines_for(bills.values(), item) == charges[..at].count(each => each.key == item)
    }

    invariant every name: Text {
      total_for(bills.values(), name) == cents_owed_by(records, period, name, items[..at])
    }

    group = entry.key.charge.group
    proof one_more_item(records, period, items, at)
    prove total_for(bills.values(), group) >= 0
    add_line(edit bills, entry.key, entry.value, records, period)
  }

  bills
}

fn add_line(
  edit bills: Map<Text, Bill>,
  item: Item,
  minutes: Size,
  records: Records,
  period: Span,
) {
  spec group = item.charge.group
  proved require minutes == minutes_owed(records, period, item),
    total_for(bills.values(), group) >= 0
  proved require every name, bill in bills {
    bill.group == name and is_backed(bill, records, period)
  }

  claim if succeeds {
    every name, bill in bills { bill.group == name and is_backed(bill, records, period) }
  }

  claim if succeeds {
    every other: Item {
      lines_for(bills.values(), other)
        == lines_for((old bills).values(), other) + Int(other == item)
    }
  }

  claim if succeeds {
    every name: Text {
      total_for(bills.values(), name)
        == total_for((old bills).values(), name)
          + if name == group { cents_owed(records, period, item) } else { 0 }
    }
  }

  claim if fails TooLarge(bill) {
    bill.group == group
      and total_for((old bills).values(), group) + cents_owed(records, period, item)
        > Int.max_value()
  }

  line = line_for(item, minutes, records, period)
  bills.get_or_insert(item.charge.group, Bill { group: item.charge.group }).charge(line)
}

fn sorted(bills: [Bill]) -> List<Bill> {
  claim every item: Item { lines_for(result, item) == lines_for(bills, item) }

  bills.map(bill => bill.in_order()).sorted_by(bill => bill.group[..])
}

fn tally_charges(stretches: [Stretch]) -> Map<Item, Size> {
  claim every item: Item {
    (result.get(item) else 0) == minutes_charged(stretches, item)
  }

  claim every _, minutes in result { minutes > 0 }

  var tally = Map<Item, Size>()
  for stretch in stretches {
    if item_of(stretch) is some(item) { tally.get_or_insert(item, 0) += stretch.span.minutes() }
  }

  tally
}

fn tally_waivers(stretches: [Stretch]) -> Map<Waiver, Size> {
  var tally = Map<Waiver, Size>()
  for stretch in stretches {
    for waiver in stretch.scene.waivers() {
      tally.get_or_insert(waiver, 0) += stretch.span.minutes()
    }
  }

  tally
}

fn line_for(item: Item, minutes: Size, records: Records, period: Span) -> ChargedLine {
  proved require minutes == minutes_owed(records, period, item)
  claim if succeeds {
    result.item(item.charge.group) == item and is_owed(result, item, records, period)
  }

  use = item.charge.use
  rate = use.rate(records.tariff.rates(item.is_staffed))
  amount = price(rate, minutes, use.percent()) else fail TooLarge { group: item.charge.group }
  ChargedLine { use, is_staffed: item.is_staffed, minutes, rate, amount }
}

fn Bill.charge(edit self, line: ChargedLine) {
  @total = @total.checked_add(line.amount) else fail TooLarge { group: @group }
  @charged.push(line)
}

fn Bill.correct(edit self, lines: [Correction]) {
  // Only the final total has to fit, since a credit may follow a charge.
  cents = i128(@total.units) + lines.sum(line => i128(line.amount.units))
  @total = Money.units(Int.of(cents) else fail TooLarge { group: @group })
  @corrections.extend(lines)
}

fn Bill.in_order(self) -> Bill {
  claim result.group == @group
  claim every line in result.charged { @charged.has(line) }
  claim every item: Item { result.lines_for(item) == @lines_for(item) }

  Bill {
    ..self,
    charged: @charged.sorted_by(line => (use_order(line.use), not line.is_staffed)),
    waived: @waived.sorted_by(line => reason_order(line.reason)),
  }
}

fn use_order(use: Use) -> (Int, Text, Int) {
  match use {
    :setup => (0, "", 0)
    :running => (1, "", 0)
    :idle => (2, "", 0)
    :overrun_setup => (3, "", 0)
    :overrun_running => (4, "", 0)
    :changeover => (5, "", 0)
    :canceled(part) => (6, part.reservation, part.notice_days)  // A later part has more notice.
  }
}

fn reason_order(reason: Reason) -> (Int, Text, Int) {
  match reason {
    :fault => (0, "", 0)
    :displaced => (1, "", 0)
    :filled_again(id) => (2, id, 0)
    :canceled_in_time(own) => (2, own.reservation, 1)
    :other_fee_charged(id) => (3, id, 0)
  }
}
