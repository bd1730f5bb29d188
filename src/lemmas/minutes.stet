// Why adding up the timeline's stretches gives the same as counting the minutes that are owed.
part of bills

// Whether the stretches are in order, lie in `start..end`, and have just what's owed there.
spec fn lists_owed(
  records: Records,
  stretches: [Stretch],
  item: Item,
  start: Int,
  end: Int,
) -> Bool {
  timeline.is_in_order(stretches)
    and (every stretch in stretches { start <= stretch.span.from and stretch.span.to <= end })
    and (every stretch in stretches {
      every minute in stretch.span.from..stretch.span.to {
        (item_of(stretch) == item) == owes_item(records, item, minute)
      }
    })
    and every minute in start..end {
      if owes_item(records, item, minute) {
        any stretch in stretches { stretch.span.has(minute) }
      }
    }
}

spec fn owed_between(records: Records, item: Item, from: Int, to: Int) -> Int {
  range_list(from, to).count(minute => owes_item(records, item, minute))
}

proof fn owed_throughout(records: Records, item: Item, from: Int, to: Int, is_owed: Bool) {
  require from <= to, every minute in from..to { owes_item(records, item, minute) == is_owed }
  claim owed_between(records, item, from, to) == if is_owed { to - from } else { 0 }
}

proof fn stretches_count_minutes(
  records: Records,
  stretches: [Stretch],
  item: Item,
  start: Int,
  end: Int,
) {
  require end >= start, lists_owed(records, stretches, item, start, end)
  decreases stretches.size
  claim minutes_charged(stretches, item) == owed_between(records, item, start, end)

  if stretches.last() is some(last) {
    earlier = stretches[..stretches.size - 1]
    stretches_count_minutes(records, earlier, item, start, last.span.from)
    owed_throughout(records, item, last.span.from, last.span.to, item_of(last) == item)
    owed_throughout(records, item, last.span.to, end, false)
  }
}

proof fn timeline_has_minutes_owed(records: Records, stretches: [Stretch], item: Item) {
  require is_timeline_of(records, stretches)
  claim minutes_charged(stretches, item) == minutes_owed(records, all_time, item)

  stretches_count_minutes(records, stretches, item, first_minute, last_minute)
}

proof fn timeline_lists_owed(records: Records, stretches: [Stretch], item: Item) {
  require is_timeline_of(records, stretches)
  claim lists_owed(records, stretches, item, first_minute, last_minute)
}

proof fn cut_has_minutes_owed(
  records: Records,
  stretches: [Stretch],
  pieces: [Stretch],
  period: Span,
  item: Item,
) {
  require lists_owed(records, stretches, item, first_minute, last_minute)
  require timeline.is_cut(pieces, stretches, period)
  claim minutes_charged(pieces, item) == minutes_owed(records, period, item)

  stretches_count_minutes(records, pieces, item, period.from, period.to)
}

pub proof fn unclaimed_time_has_no_bills(records: Records, period: Span) {
  require every minute in period.from..period.to { not promises.is_claimed(records, minute) }
  claim are_bills_for([], records, period)

  prove every item: Item { minutes_owed(records, period, item) == 0 } by {
    owed_throughout(records, item, period.from, period.to, false)
  }
}

proof fn one_more_item(records: Records, period: Span, items: List<Item>, at: Int) {
  require 0 <= at < items.size,
    every i in 0..items.size {
      every j in 0..i { items[i] != items[j] }
    }

  spec group = items[at].charge.group
  claim cents_owed_by(records, period, group, items[..at]) >= 0
  claim every name: Text {
    cents_owed_by(records, period, name, items[..at + 1])
      == cents_owed_by(records, period, name, items[..at])
        + if name == group { cents_owed(records, period, items[at]) } else { 0 }
  }

  claim if cents_owed_by(records, period, group, items[..at + 1]) > Int.max_value() {
    owes_too_much(records, period, group)
  }
}
