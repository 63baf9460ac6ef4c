// Why taking one person's home trips out of a history changes no tour, and nobody else's days.
part of standing

spec fn have_same_tours(one: [Event], other: [Event]) -> Bool {
  identical(record.moves_in(one), record.moves_in(other))
    and record.have_same_extensions(one, other)
    and every tour_index in 0..record.moves_in(one).size {
      record.has_evacuation_in(one, tour_index) == record.has_evacuation_in(other, tour_index)
    }
}

spec fn differ_only_in_trips(first: Record, second: Record, traveller: Member) -> Bool {
  identical(first.policy, second.policy)
    and identical(
      record.without_trips_of(traveller, first.events),
      record.without_trips_of(traveller, second.events),
    )
}

proof fn past_without_trips(recorded: Record, traveller: Member, day: Day) {
  spec rest = Record { ..recorded, events: record.without_trips_of(traveller, recorded.events) }

  claim identical(record.without_trips_of(traveller, recorded.by(day)), rest.by(day))

  decreases recorded.events.size

  if recorded.events.last() is some(last) {
    spec earlier = Record { ..recorded, events: recorded.events[..recorded.events.size - 1] }
    past_without_trips(earlier, traveller, day)
  }
}

proof fn tour_without_trips(past: [Event], traveller: Member, tour_index: Int) {
  spec rest = record.without_trips_of(traveller, past)

  claim identical(record.moves_in(past), record.moves_in(rest))
  claim record.has_evacuation_in(past, tour_index) == record.has_evacuation_in(rest, tour_index)
  claim identical(record.extensions_in(past, tour_index), record.extensions_in(rest, tour_index))

  if past.last() is some(last) {
    spec earlier = past[..past.size - 1]
    tour_without_trips(earlier, traveller, tour_index)

    // The last event falls in the same tour, with the trips or without them.
    record.evacuation_after(earlier, last)
    record.evacuation_after(record.without_trips_of(traveller, earlier), last)
  }
}

proof fn trips_leave_the_tours(first: Record, second: Record, traveller: Member, day: Day) {
  require differ_only_in_trips(first, second, traveller)

  claim have_same_tours(first.by(day), second.by(day))

  // Each history has the same tours as what's left of both without the trips.
  past_without_trips(first, traveller, day)
  past_without_trips(second, traveller, day)
  tour_without_trips(first.by(day), traveller, 0)
  tour_without_trips(second.by(day), traveller, 0)
  prove every tour_index in 0..first.moves_by(day).size {
    record.has_evacuation_in(first.by(day), tour_index)
        == record.has_evacuation_in(second.by(day), tour_index)
      and identical(
        record.extensions_in(first.by(day), tour_index),
        record.extensions_in(second.by(day), tour_index),
      )
  } by {
    tour_without_trips(first.by(day), traveller, tour_index)
    tour_without_trips(second.by(day), traveller, tour_index)
  }
}

proof fn same_tours_give_same_rotation(
  first: Record,
  own: CurrentTour,
  second: Record,
  others: CurrentTour,
  on: Date,
) {
  require identical(first.policy, second.policy)
  require have_same_tours(first.by(on.day_number()), second.by(on.day_number()))
  require Service.serving(own).follows(first, on) and Service.serving(others).follows(second, on)

  claim own.rotation == others.rotation

  // Neither date comes before the other.
  more_extensions_rotate_no_sooner(first, own, on, second, others, on)
  more_extensions_rotate_no_sooner(second, others, on, first, own, on)
}

proof fn same_tours_give_same_terms(
  first: Record,
  own: Service,
  second: Record,
  others: Service,
  on: Date,
) {
  require identical(first.policy, second.policy)
  require have_same_tours(first.by(on.day_number()), second.by(on.day_number()))
  require own.follows(first, on) and others.follows(second, on)

  claim own.has_rotation_and_cost_of(others)

  if own is :serving(own_tour) and others is :serving(other_tour) {
    // Neither owes more than the other.
    same_move_costs_no_more(first, own_tour, on, second, other_tour, on)
    same_move_costs_no_more(second, other_tour, on, first, own_tour, on)
    same_tours_give_same_rotation(first, own_tour, second, other_tour, on)
  }
}

proof fn same_tours_give_same_bills(
  first: Record,
  own: Standing,
  second: Record,
  others: Standing,
) {
  spec past = first.by(own.on.day_number())
  spec other_past = second.by(others.on.day_number())

  require identical(first.policy, second.policy) and have_same_tours(past, other_past)
  require own.lists_all_that_fell_due(first) and others.lists_all_that_fell_due(second)

  claim own.repayments == others.repayments

  prove every begun: List<Tour> {
    every other_tours: List<Tour> {
      if tours.are_tours_of(begun, first.policy, past)
          and tours.are_tours_of(other_tours, first.policy, other_past) {
        identical(begun, other_tours)
      }
    }
  } by {
    same_moves_give_same_tours(first.policy, begun, past, other_tours, other_past)
  }
}

proof fn whereabouts_without_trips(past: [Event], traveller: Member, member: Member) {
  spec rest = record.without_trips_of(traveller, past)

  require member != traveller

  claim record.post_after(past) == record.post_after(rest)
    and record.duty_after(past) == record.duty_after(rest)
    and record.haven_after(past) == record.haven_after(rest)
    and record.is_on_trip(past, member) == record.is_on_trip(rest, member)
    and record.trips_in(past, member) == record.trips_in(rest, member)
  claim if member is :dependent(name) {
    record.has_moved_to_post(past, name) == record.has_moved_to_post(rest, name)
  }

  if past.size > 0 {
    whereabouts_without_trips(past[..past.size - 1], traveller, member)
  }
}

proof fn others_day_stays(
  first: Record,
  second: Record,
  traveller: Member,
  member: Member,
  day: Day,
) {
  require differ_only_in_trips(first, second, traveller) and member != traveller

  claim identical(first.place(member, day), second.place(member, day))
  claim record.trips_in(first.by(day), member) == record.trips_in(second.by(day), member)

  // Each history treats the member as what's left of both without the trips does.
  past_without_trips(first, traveller, day)
  past_without_trips(second, traveller, day)
  whereabouts_without_trips(first.by(day), traveller, member)
  whereabouts_without_trips(second.by(day), traveller, member)
}

proof fn members_leave_stays(
  first: Record,
  own: Leave,
  second: Record,
  others: Leave,
  traveller: Member,
  member: Member,
  today: Day,
) {
  spec price = first.policy.weighted_days_per_trip

  require differ_only_in_trips(first, second, traveller) and member != traveller
  require own.is_earned_by(member, first, today, price)
    and others.is_earned_by(member, second, today, price)

  claim own == others

  prove every day: Day {
    identical(first.place(member, day), second.place(member, day))
  } by {
    others_day_stays(first, second, traveller, member, day)
  }

  ledger.same_places_give_same_worth(first, second, member, today)
  others_day_stays(first, second, traveller, member, today)
}

proof fn others_leave_stays(first: Record, second: Record, traveller: Member, today: Day) {
  spec price = first.policy.weighted_days_per_trip

  require differ_only_in_trips(first, second, traveller)

  claim every member: Member {
    every own: Leave {
      every others: Leave {
        if member != traveller
            and own.is_earned_by(member, first, today, price)
            and others.is_earned_by(member, second, today, price) {
          own == others
        }
      }
    }
  } by {
    members_leave_stays(first, own, second, others, traveller, member, today)
  }
}
