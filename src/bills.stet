// Adds up a timeline into one bill for each group. The library starts here, with `bills.of`.
import ./records { Records }
import ./rules { Charge, Reason, Use, Waiver }
import ./tariff { Money, Rate, Tariff, is_price, price }
import ./timeline { Stretch }

// All of a group's minutes of one use, in staffed or in unstaffed hours.
pub type ChargedLine {
  pub readonly use: Use,
  pub readonly is_staffed: Bool,
  pub readonly minutes: Size,
  pub readonly rate: Rate,
  pub readonly amount: Money,
}
  claim @amount >= 0 and is_price(@amount, @rate, @minutes, @use.percent())

pub data WaivedLine { reason: Reason, minutes: Size }

pub type Bill {
  pub readonly group: Text,
  pub readonly charged: List<ChargedLine> = [],
  pub readonly waived: List<WaivedLine> = [],
  pub readonly total: Money = 0,
}
  claim @total == @charged.sum(line => line.amount)

// The group owes more than Money can hold.
pub data TooLarge { group: Text }

// What a charged line is for.
data Item { charge: Charge, is_staffed: Bool }

// Returns a bill for each group that reserved or used the tunnel, sorted by group. Fails with a
// `timeline.Clash` or with TooLarge.
pub fn of(records: Records) -> List<Bill> { add_up(records.stretches(), records.tariff) }

spec fn minutes_charged(stretches: [Stretch], item: Item) -> Int {
  stretches.sum(stretch => if item_of(stretch) == item { stretch.span.minutes() } else { 0 })
}

fn item_of(stretch: Stretch) -> Item? {
  Item { charge: try stretch.scene.charge(), is_staffed: stretch.scene.is_staffed }
}

fn add_up(stretches: [Stretch], tariff: Tariff) -> List<Bill> {
  var bills = Map<Text, Bill>()
  for item, minutes in tally_charges(stretches) {
    group = item.charge.group
    bills.get_or_insert(group, Bill { group }).charge(line_for(item, minutes, tariff))
  }

  for waiver, minutes in tally_waivers(stretches) {
    group = waiver.group
    bills.get_or_insert(group, Bill { group }).waived
      .push(WaivedLine { reason: waiver.reason, minutes })
  }

  bills.values().map(bill => bill.in_order()).sorted_by(bill => bill.group[..])
}

fn tally_charges(stretches: [Stretch]) -> Map<Item, Size> {
  claim every item: Item {
    (result.get(item) else 0) == minutes_charged(stretches, item)
  }

  var tally = Map<Item, Size>()
  for stretch in stretches {
    if item_of(stretch) is some(item) { tally.get_or_insert(item, 0) += stretch.span.minutes() }
  }

  tally
}

fn tally_waivers(stretches: [Stretch]) -> Map<Waiver, Size> {
  var tally = Map<Waiver, Size>()
  for stretch in stretches {
    for waiver in stretch.scene.waivers() {
      tally.get_or_insert(waiver, 0) += stretch.span.minutes()
    }
  }

  tally
}

fn line_for(item: Item, minutes: Size, tariff: Tariff) -> ChargedLine {
  use = item.charge.use
  rate = use.rate(tariff.rates(item.is_staffed))
  amount = price(rate, minutes, use.percent()) else fail TooLarge { group: item.charge.group }
  ChargedLine { use, is_staffed: item.is_staffed, minutes, rate, amount }
}

fn Bill.charge(edit self, line: ChargedLine) {
  @total = @total.checked_add(line.amount) else fail TooLarge { group: @group }
  @charged.push(line)
}

fn Bill.in_order(self) -> Bill {
  Bill {
    ..self,
    charged: @charged.sorted_by(line => (use_order(line.use), not line.is_staffed)),
    waived: @waived.sorted_by(line => reason_order(line.reason)),
  }
}

fn use_order(use: Use) -> (Int, Text) {
  match use {
    :setup => (0, "")
    :running => (1, "")
    :idle => (2, "")
    :overrun_setup => (3, "")
    :overrun_running => (4, "")
    :canceled(cancellation) => (5, cancellation.reservation)
  }
}

fn reason_order(reason: Reason) -> (Int, Text) {
  match reason {
    :fault => (0, "")
    :displaced => (1, "")
    :canceled_in_time(cancellation) | :filled_again(cancellation) => (2, cancellation.reservation)
  }
}
