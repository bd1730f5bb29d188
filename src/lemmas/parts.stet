// Why cutting a cancellation where its fee falls gives each minute its own terms.
part of cancellations

// Whether a mark has only minutes that the reservation gave up, and the terms of each.
spec fn is_part(records: Records, reservation: Reservation, mark: Mark) -> Bool {
  mark.fact is :canceled(terms) and every minute in mark.span.from..mark.span.to {
    promises.is_given_up(reservation, minute)
      and promises.are_terms_of(records, reservation, terms, minute)
  }
}

// In sorted steps, a minute has more than `days` of notice just when it's past that step.
proof fn count_passes_step(steps: [Minute], days: Int, minute: Int) {
  require steps.is_sorted(), 0 <= days < steps.size
  claim (steps.count(step => step <= minute) > days) == (steps[days] <= minute)
}

proof fn one_fee_is_one_part(records: Records, at: Int, first: Int, from: Int, to: Int) {
  require first <= from < to, promises.part_start(records, at, first, from) == from
  require every minute in from..to {
    promises.fee_for(records, at, minute) == promises.fee_for(records, at, from)
  }

  decreases to - from
  claim every minute in from..to { promises.part_start(records, at, first, minute) == from }

  if to - 1 > from { one_fee_is_one_part(records, at, first, from, to - 1) }
}
