// Why a running balance decides each trip as the whole history would, and why nobody is overdrawn.
part of leave

pub spec fn Balance.is_of(self, member: Member, recorded: Record) -> Bool {
  spent = record.trips_in(recorded.events, member) * recorded.policy.weighted_days_per_trip.units
  latest = if recorded.events.last() is some(last) {
    last.on.day_number()
  } else {
    calendar.first_day
  }

  @as_of <= latest
    and @unspent >= 0
    and @unspent.units + spent == ledger.worth(recorded, member, Period.before(@as_of), 0)
}

spec fn Balance.is_after_trip(self, member: Member, recorded: Record, day: Day) -> Bool {
  spent =
    (record.trips_in(recorded.events, member) + 1) * recorded.policy.weighted_days_per_trip.units
  @as_of == day
    and @unspent >= 0
    and @unspent.units + spent == ledger.worth(recorded, member, Period.before(day), 0)
}

pub spec fn are_balances_of(balances: Map<Member, Balance>, recorded: Record) -> Bool {
  opaque

  every member: Member {
    (balances.get(member) else Balance {}).is_of(member, recorded)
  }
}

pub spec fn is_never_overdrawn(recorded: Record) -> Bool {
  opaque

  every member: Member {
    every day: Day {
      record.has_earned(recorded, member, day, record.trips_in(recorded.by(day), member))
    }
  }
}

// `later` is `earlier` with one more event, in date order.
pub spec fn adds_event(earlier: Record, event: Event, later: Record) -> Bool {
  identical(later.policy, earlier.policy)
    and identical(later.events, earlier.events + [event])
    and every other in earlier.events { other.on.day_number() <= event.on.day_number() }
}

proof fn earlier_days_stay(
  earlier: Record,
  event: Event,
  later: Record,
  member: Member,
  until: Day,
) {
  require adds_event(earlier, event, later)

  claim if until <= event.on.day_number() {
    ledger.worth(later, member, Period.before(until), 0)
      == ledger.worth(earlier, member, Period.before(until), 0)
  }

  if until <= event.on.day_number() {
    ledger.same_places_give_same_worth(earlier, later, member, until)
  }
}

proof fn balance_stays(
  balance: Balance,
  member: Member,
  earlier: Record,
  event: Event,
  later: Record,
) {
  require adds_event(earlier, event, later)

  claim if balance.is_of(member, earlier) and not event.is_trip_by(member) {
    balance.is_of(member, later)
  }

  claim if balance.is_after_trip(member, earlier, event.on.day_number())
      and event.is_trip_by(member) {
    balance.is_of(member, later)
  }

  earlier_days_stay(earlier, event, later, member, balance.as_of)
}

pub proof fn balances_stay(
  before: Map<Member, Balance>,
  after: Map<Member, Balance>,
  earlier: Record,
  event: Event,
  later: Record,
) {
  require adds_event(earlier, event, later) and are_balances_of(before, earlier)
  require every member: Member {
    if event.is_trip_by(member) {
      after.get(member) is some(balance)
        and balance.is_after_trip(member, earlier, event.on.day_number())
    } else {
      after.get(member) == before.get(member)
    }
  }

  claim are_balances_of(after, later)

  prove every member: Member { (after.get(member) else Balance {}).is_of(member, later) } by {
    balance_stays(after.get(member) else Balance {}, member, earlier, event, later)
  }
}

pub proof fn stays_in_credit(earlier: Record, event: Event, later: Record) {
  spec on = event.on.day_number()

  require adds_event(earlier, event, later) and is_never_overdrawn(earlier)
  require if event.change.value is :home_trip(who) {
    record.has_earned(earlier, who.member(), on, record.trips_in(earlier.events, who.member()) + 1)
  }

  claim is_never_overdrawn(later)

  prove every member: Member {
    every day: Day {
      record.has_earned(later, member, day, record.trips_in(later.by(day), member))
    }
  } by {
    member_stays_in_credit(earlier, event, later, member, day)
  }
}

proof fn member_stays_in_credit(
  earlier: Record,
  event: Event,
  later: Record,
  member: Member,
  day: Day,
) {
  spec on = event.on.day_number()

  require adds_event(earlier, event, later) and is_never_overdrawn(earlier)
  require if event.is_trip_by(member) {
    record.has_earned(earlier, member, on, record.trips_in(earlier.events, member) + 1)
  }

  claim record.has_earned(later, member, day, record.trips_in(later.by(day), member))

  // A day before the event doesn't see it, and any other has earned at least as much as its own.
  if day < on {
    earlier_days_stay(earlier, event, later, member, day)
    prove record.has_earned(earlier, member, day, record.trips_in(earlier.by(day), member))
  } else {
    earlier_days_stay(earlier, event, later, member, on)
    ledger.worth_splits(later, member, on, day)
    prove identical(earlier.by(on), earlier.events)
    prove identical(later.by(day), later.events)
    prove record.has_earned(earlier, member, on, record.trips_in(earlier.by(on), member))
  }
}
