// Winds down the duty to repay the cost of a move that the employee asked for.
import time { Date }
import ./calendar { Day, Months }
import ./history { Cost, Money }
import ./policy { Name }
import ./tours { Tour }

// What fell due when the employee chose to leave `post` early.
pub data Repayment { on: Date, post: Name, amount: Money }

// What the employee would owe for the tour's move, if they chose to leave on `day`.
pub fn repayable(tour: Tour, day: Day, repayment_months: Months) -> Money {
  require day >= tour.start.on.day_number()

  claim result.units == cents_owed(tour, day, repayment_months)
  claim 0 <= result <= tour.cost
  claim if tour.start.initiator is :employer or tour.was_evacuated { result == 0 }

  // Someone who has to rotate never pays for leaving, even for a post that they requested.
  claim if tour.due_day_with_all_extensions() is some(due) and due <= day { result == 0 }

  if tour.start.initiator is :employer or tour.was_evacuated { return 0 }

  // Going by all of the extensions would let a late one bring back a cost that was cancelled.
  if tour.due_day_with_timely_extensions() is some(due) and due <= day { return 0 }

  months = min(repayment_months, tour.months_allowed_at_start() else repayment_months)
  end = calendar.term_end(tour.start.on, months)
  if day >= end { return 0 }
  share(tour.cost, end - day, end - tour.start.on.day_number())
}

// Rounds down, in the employee's favor.
fn share(cost: Cost, days_left: Int, days: Int) -> Money {
  require 0 < days_left <= days

  claim result.units == cost.units * days_left / days

  cost.mul_div(days_left, days, :down) else never
}

// What the end of a tour made due, if anything.
pub fn repayment(tour: Tour, repayment_months: Months) -> Repayment? {
  claim (result is not none) == (cents_due(tour, repayment_months) > 0)
  claim if result is some(due) { is_bill_for(due, tour, repayment_months) }
  claim if result is some(due) { was_chosen(due, tour) }

  end = try tour.end
  if end.initiator is :employer { return none }
  amount = repayable(tour, end.on.day_number(), repayment_months)
  if amount == 0 { none } else { Repayment { on: end.on, post: tour.post.name, amount } }
}

pub fn repayments(tours: [Tour], repayment_months: Months) -> List<Repayment> {
  claim are_bills_for(result, tours, repayment_months)
  claim every due in result {
    any tour in tours { was_chosen(due, tour) }
  }

  tours.filter_map(tour => repayment(tour, repayment_months))
}

// The employee chose both to begin the tour and to end it, wasn't evacuated during it, and owes no
// more than the move cost.
pub spec fn was_chosen(due: Repayment, tour: Tour) -> Bool {
  tour.start.initiator is :employee
    and not tour.was_evacuated
    and tour.end is some(end)
    and end.initiator is :employee
    and end.on == due.on
    and due.post == tour.post.name
    and 0 < due.amount <= tour.cost
}

// What leaving on `day` costs. A requested move's cost falls evenly to nothing over the repayment
// term, or over the tour's first limit if that's shorter. An evacuation ends the duty, and so does
// a rotation that has ever been due.
pub spec fn cents_owed(tour: Tour, day: Day, repayment_months: Months) -> Int {
  start = tour.start.on.day_number()
  is_released = tour.start.initiator is :employer or tour.was_evacuated or tour.was_ever_due_by(day)
  months = if not tour.post.is_home and tour.post.grades.on(start) is some(grade) {
    min(repayment_months, grade.terms.tour_months)
  } else {
    repayment_months
  }

  end_date = tour.start.on.plus_months(months) else return 0
  end = end_date.day_number()
  if is_released or not start <= day < end {
    0
  } else {
    tour.cost.units * (end - day) / (end - start)
  }
}

// Only an end that the employee chose makes anything due.
pub spec fn cents_due(tour: Tour, repayment_months: Months) -> Int {
  if tour.end is some(end) and end.initiator is :employee {
    cents_owed(tour, end.on.day_number(), repayment_months)
  } else {
    0
  }
}

pub spec fn is_bill_for(due: Repayment, tour: Tour, repayment_months: Months) -> Bool {
  tour.end is some(end)
    and due.on == end.on
    and due.post == tour.post.name
    and due.amount.units == cents_due(tour, repayment_months)
}

pub spec fn are_bills_for(bills: [Repayment], tours: [Tour], repayment_months: Months) -> Bool {
  opaque

  owing = tours.filter(tour => cents_due(tour, repayment_months) > 0)
  bills.size == owing.size
    and every at, due in bills { is_bill_for(due, owing[at], repayment_months) }
}
