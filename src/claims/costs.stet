// What's proved about who owes for a move. `Standing.new` itself claims the first two rules.
part of standing

// The employee asked for a move to that post, which cost at least as much, and the very next move
// was their own choice to leave it on that day, with no evacuation in between.
spec fn is_own_doing(due: Repayment, past: [Event]) -> Bool {
  moves = record.moves_in(past)
  any at in 0..moves.size - 1 {
    moves[at].change.value is :posting(posting)
      and posting.initiator is :employee
      and posting.city == due.post
      and 0 < due.amount <= posting.cost
      and tours.is_move(moves[at + 1], Move { on: due.on, initiator: :employee })
      and not record.has_evacuation_in(past, at)
  }
}

spec fn Service.owes_only_for_own_move(self, past: [Event]) -> Bool {
  :serving(current) = self else return true
  moves = record.moves_in(past)
  moves.last() is some(move)
    and move.change.value is :posting(posting)
    and 0 <= current.repayable <= if posting.initiator is :employee { posting.cost } else { 0 }
    and (current.repayable == 0 or not record.has_evacuation_in(past, moves.size - 1))
}

// Until the next move, nothing raises what's repayable. So going back to a post never costs money.
pub proof fn only_a_move_raises_the_cost(policy: Policy, employee: Employee, on: Date, then: Date) {
  spec recorded = Record(policy, employee)

  require record.is_valid(policy, employee) and on.day_number() <= then.day_number()
  require identical(recorded.moves_by(on.day_number()), recorded.moves_by(then.day_number()))

  claim if Standing(policy, employee, on).service is :serving(earlier)
      and Standing(policy, employee, then).service is :serving(later) {
    later.repayable <= earlier.repayable
  }

  if Standing(policy, employee, on).service is :serving(earlier)
      and Standing(policy, employee, then).service is :serving(later) {
    spec tour_index = recorded.moves_by(on.day_number()).size - 1
    evacuations_stay(Career(policy, employee), on.day_number(), then.day_number(), tour_index)
    extensions_stay(Career(policy, employee), on.day_number(), then.day_number(), tour_index)
    same_move_costs_no_more(recorded, earlier, on, recorded, later, then)
  }
}

// Of two people with the same moves and extensions, one owes less for a move only if they were
// evacuated during the tour that it began.
pub proof fn an_evacuation_touches_only_its_tour(
  policy: Policy,
  one: Employee,
  other: Employee,
  on: Date,
) {
  spec past = Record(policy, one).by(on.day_number())

  require identical(Record(policy, other).moves_by(on.day_number()), record.moves_in(past))
  require record.have_same_extensions(past, Record(policy, other).by(on.day_number()))

  claim if Standing(policy, one, on) returns own and Standing(policy, other, on) returns others {
    own.owes_less_only_if_evacuated(others, past)
  }

  if Standing(policy, one, on) returns own and Standing(policy, other, on) returns others {
    same_moves_give_same_debts(Record(policy, one), own, Record(policy, other), others)
  }
}

spec fn Standing.owes_less_only_if_evacuated(self, other: Standing, past: [Event]) -> Bool {
  has_less_repayable = @service is :serving(own)
    and other.service is :serving(others)
    and own.repayable < others.repayable
  (not has_less_repayable or record.has_evacuation_in(past, record.moves_in(past).size - 1))
    and every due in other.repayments {
      @repayments.has(due) or is_for_an_evacuated_tour(due, past)
    }
}

spec fn is_for_an_evacuated_tour(due: Repayment, past: [Event]) -> Bool {
  moves = record.moves_in(past)
  any at in 0..moves.size - 1 {
    moves[at].change.value is :posting(posting)
      and posting.city == due.post
      and moves[at + 1].on == due.on
      and record.has_evacuation_in(past, at)
  }
}

// Nobody repays a move to a post that another posting replaced on the same day.
pub proof fn a_replaced_posting_is_never_repaid(policy: Policy, employee: Employee, on: Date) {
  spec moves = Record(policy, employee).moves_by(on.day_number())

  claim if Standing(policy, employee, on) returns found {
    every due in found.repayments { is_for_a_posting_that_stood(due, moves) }
  }

  if Standing(policy, employee, on) returns _ {
    past_is_sound(policy, employee, Career(policy, employee), on.day_number())
    postings_are_days_apart(
      Record(policy, employee).by(on.day_number()),
      policy,
      employee.dependents,
    )
  }
}

// The employee left that post on a later day than they were posted to it, or left the service.
spec fn is_for_a_posting_that_stood(due: Repayment, moves: [Event]) -> Bool {
  any at in 0..moves.size - 1 {
    moves[at].change.value is :posting(posting)
      and posting.city == due.post
      and moves[at + 1].on == due.on
      and (moves[at].on.day_number() < due.on.day_number()
        or moves[at + 1].change.value is :separation(_))
  }
}
