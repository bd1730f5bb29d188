// Why records that book a minute alike have a dearest cancellation of it with the same fee.
part of fairness

proof fn is_canceled_alike(one: Records, other: Records, terms: Cancellation, minute: Int) {
  require books_alike(one, other, minute), is_canceled(one, terms, minute)
  claim is_booked(other, terms.group, terms.at, minute)
  claim any same: Cancellation {
    is_canceled(other, same, minute) and same.at == terms.at and same.percent == terms.percent
  }

  prove every each in other.reservations {
    if each.canceled_at == terms.at and each.span.has(minute) {
      is_canceled(other, terms_of(other, each, terms.at, minute), minute)
    }
  }
}

spec fn dearest_of(records: Records, minute: Int) -> Cancellation? {
  opaque
  all_terms(records, minute).max_by(each => {
    (each.percent, each.at, each.reservation[..], each.group[..], each.notice_days)
  })
}

spec fn all_terms(records: Records, minute: Int) -> [Cancellation] {
  records.reservations.filter_map(each => {
    at = try each.canceled_at
    if is_given_up(each, minute) { terms_of(records, each, at, minute) } else { none }
  })
}

proof fn has_dearest(records: Records, minute: Int) {
  claim if dearest_of(records, minute) is some(paid) { is_canceled(records, paid, minute) }
  claim every terms: Cancellation {
    if is_canceled(records, terms, minute) {
      dearest_of(records, minute) is some(paid) and (terms == paid or outranks(paid, terms))
    }
  }
}
