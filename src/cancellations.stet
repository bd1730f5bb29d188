// Cuts each cancellation into parts. A part is all of its minutes with one fee.
part lemmas/parts

import ./promises
import ./records { Records, Reservation }
import ./rules { Cancellation }
import ./spans { Minute, Span }
import ./tariff { Tariff }
import ./timeline { Mark, is_covered, is_marked }

// Returns a mark for each part of each cancellation.
internal fn marks(records: Records) -> List<Mark> {
  claim every mark in result { mark.fact is :canceled(_) }
  claim every minute: Int {
    every terms: Cancellation {
      is_marked(result, :canceled(terms), minute) == promises.is_canceled(records, terms, minute)
    }
  }

  claim every minute: Int {
    every each in records.reservations {
      if promises.is_given_up(each, minute) { is_covered(result, minute) }
    }
  }

  records.reservations.flat_map(reservation => parts_of(records, reservation))
}

fn parts_of(records: Records, reservation: Reservation) -> List<Mark> {
  claim every mark in result { mark.fact is :canceled(_) }
  claim every minute: Int {
    every terms: Cancellation {
      is_marked(result, :canceled(terms), minute)
        == (promises.is_given_up(reservation, minute)
          and promises.are_terms_of(records, reservation, terms, minute))
    }
  }

  claim every minute: Int {
    if promises.is_given_up(reservation, minute) { is_covered(result, minute) }
  }

  at = reservation.canceled_at else return []
  span = reservation.span.part(at, reservation.span.to) else return []
  steps = records.calendar.notice_steps(at, span.to)
  var parts = List<Mark>(), from = span.from
  while from < span.to {
    invariant from == span.to or promises.part_start(records, at, span.from, from) == from
    invariant every mark in parts { is_part(records, reservation, mark) }
    invariant every minute in span.from..from { is_covered(parts, minute) }

    notice_days = steps.count(step => step <= from)
    to = fee_falls_at(records.tariff, steps, notice_days) else span.to
    cancellation = Cancellation {
      reservation: reservation.id,
      group: reservation.group,
      at,
      notice_days,
      percent: records.tariff.fee_percent(notice_days),
    }

    proof one_fee_is_one_part(records, at, span.from, from, to)
    parts.push(Mark { span: Span { from, to }, fact: :canceled(cancellation) })
    from = to
  }

  parts
}

// Returns the first of a cancellation's steps of notice that has a lower fee than `notice_days`.
fn fee_falls_at(tariff: Tariff, steps: [Minute], notice_days: Size) -> Minute? {
  proved require steps.is_sorted()
  claim if result is some(step) { steps.has(step) }

  // The fee is lower from there on, and at no minute before.
  claim every minute: Int {
    (tariff.fee_percent(steps.count(step => step <= minute)) < tariff.fee_percent(notice_days))
      == (result is some(step) and step <= minute)
  }

  percent = tariff.fee_percent(notice_days)
  for days in notice_days..steps.size {
    invariant tariff.fee_percent(days) >= percent

    if tariff.fee_percent(days + 1) < percent {
      prove every minute: Int {
        (steps.count(step => step <= minute) > days) == (steps[days] <= minute)
      } by {
        count_passes_step(steps, days, minute)
      }

      return steps[days]
    }
  }

  none
}
