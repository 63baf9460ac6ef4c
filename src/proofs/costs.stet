// Why the same moves give the same debts, and why staying on never raises them.
part of standing

proof fn evacuations_stay(career: Career, day: Day, later: Day, tour_index: Int) {
  require day <= later

  claim if record.has_evacuation_in(career.record().by(day), tour_index) {
    record.has_evacuation_in(career.record().by(later), tour_index)
  }

  past_is_a_prefix(career, day)
  past_is_a_prefix(career, later)
}

proof fn same_tour_costs_no_more(one: Tour, day: Day, other: Tour, later: Day, months: Months) {
  require identical(one.post, other.post) and one.start == other.start and one.cost == other.cost
  require one.start.on.day_number() <= day <= later
    and adds_only_after(one.extensions, other.extensions, day)

  claim if relocation.cents_owed(other, later, months) > relocation.cents_owed(one, day, months) {
    one.was_evacuated and not other.was_evacuated
  }

  prove if one.was_ever_due_by(day) { other.was_ever_due_by(later) }
}

proof fn same_move_costs_no_more(
  first: Record,
  earlier: CurrentTour,
  on: Date,
  second: Record,
  later: CurrentTour,
  then: Date,
) {
  spec moves = first.moves_by(on.day_number())

  require identical(first.policy, second.policy) and on.day_number() <= then.day_number()
  require identical(second.moves_by(then.day_number()), moves)
  require adds_only_after(
    record.extensions_in(first.by(on.day_number()), moves.size - 1),
    record.extensions_in(second.by(then.day_number()), moves.size - 1),
    on.day_number(),
  )
  require Service.serving(earlier).follows(first, on)
  require Service.serving(later).follows(second, then)

  claim if later.repayable > earlier.repayable {
    record.has_evacuation_in(first.by(on.day_number()), moves.size - 1)
      and not record.has_evacuation_in(second.by(then.day_number()), moves.size - 1)
  }

  spec months = first.policy.repayment_months
  prove every one: Tour {
    every other: Tour {
      if identical(one.post, other.post)
          and one.start == other.start
          and one.cost == other.cost
          and one.start.on.day_number() <= on.day_number()
          and adds_only_after(one.extensions, other.extensions, on.day_number())
          and relocation.cents_owed(other, then.day_number(), months)
            > relocation.cents_owed(one, on.day_number(), months) {
        one.was_evacuated and not other.was_evacuated
      }
    }
  } by {
    same_tour_costs_no_more(one, on.day_number(), other, then.day_number(), months)
  }
}

proof fn same_moves_give_same_debts(
  recorded: Record,
  own: Standing,
  other: Record,
  others: Standing,
) {
  spec past = recorded.by(own.on.day_number())

  require identical(recorded.policy, other.policy) and own.on == others.on
  require identical(other.moves_by(others.on.day_number()), record.moves_in(past))
  require record.have_same_extensions(past, other.by(others.on.day_number()))
  require own.service.follows(recorded, own.on) and others.service.follows(other, others.on)
  require own.lists_all_that_fell_due(recorded) and others.lists_all_that_fell_due(other)

  claim own.owes_less_only_if_evacuated(others, past)

  if own.service is :serving(own_tour) and others.service is :serving(other_tour) {
    same_move_costs_no_more(recorded, own_tour, own.on, other, other_tour, others.on)
  }

  // The two lists of tours differ only in their evacuations, and each bill comes from one tour.
  spec other_past = other.by(others.on.day_number())
  spec policy = recorded.policy
  prove every begun: List<Tour> {
    every other_tours: List<Tour> {
      if tours.are_tours_of(begun, policy, past)
          and tours.are_tours_of(other_tours, policy, other_past)
          and relocation.are_bills_for(own.repayments, begun, policy.repayment_months)
          and relocation.are_bills_for(others.repayments, other_tours, policy.repayment_months) {
        every due in others.repayments {
          own.repayments.has(due) or is_for_an_evacuated_tour(due, past)
        }
      }
    }
  } by {
    same_moves_give_same_tours(policy, begun, past, other_tours, other_past)
    bills_come_from_tours(own.repayments, begun, policy.repayment_months)
    bills_come_from_tours(others.repayments, other_tours, policy.repayment_months)
  }
}

proof fn same_moves_give_same_tours(
  policy: Policy,
  begun: [Tour],
  past: [Event],
  others: [Tour],
  other_past: [Event],
) {
  require tours.are_tours_of(begun, policy, past) and tours.are_tours_of(others, policy, other_past)
  require identical(record.moves_in(other_past), record.moves_in(past))
  require record.have_same_extensions(past, other_past)

  claim others.size == begun.size
    and every at, tour in begun { tour.differs_only_in_evacuation(others[at]) }
}

proof fn bills_come_from_tours(bills: [Repayment], begun: [Tour], months: Months) {
  require relocation.are_bills_for(bills, begun, months)

  claim every due in bills {
    due.amount > 0 and any tour in begun { relocation.is_bill_for(due, tour, months) }
  }

  claim every tour in begun {
    if relocation.cents_due(tour, months) > 0 {
      any due in bills { relocation.is_bill_for(due, tour, months) }
    }
  }
}

proof fn postings_are_days_apart(past: [Event], policy: Policy, dependents: [Name]) {
  spec moves = record.moves_in(past)

  require record.is_sound(past, policy, dependents)

  claim every at in 0..moves.size - 1 {
    if moves[at].change.value is :posting(_) and moves[at + 1].change.value is :posting(_) {
      moves[at].on.day_number() < moves[at + 1].on.day_number()
    }
  }

  if past.last() is some(last) {
    record.last_is_latest(past, policy, dependents)
    postings_are_days_apart(past[..past.size - 1], policy, dependents)
  }
}
