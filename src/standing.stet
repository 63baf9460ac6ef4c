// Where an employee stands on a given day. This file has the code that runs. What's proved of it is
// in claims/, by subject, and the lemmas for that are in proofs/.
part claims/costs, claims/rotation, claims/standing, claims/trips, claims/whereabouts
part proofs/costs, proofs/extensions, proofs/rotation, proofs/standing, proofs/trips
part proofs/whereabouts

import json { Json }
import time { Date }
import ./assignment { Member, Reason }
import ./calendar { Day, DayCount, Months, Period }
import ./career { Career, Refusal, past_is_a_prefix }
import ./history { Employee, Event, Money }
import ./leave { Leave }
import ./ledger
import ./policy { Credit, Name, Policy }
import ./record { Record }
import ./relocation { Repayment }
import ./requests
import ./tours { DatedExtension, Move, Tour }

pub data Standing {
  name: Name,
  on: Date,
  service: Service,
  leave: Leave,
  dependents: List<DependentStanding>,
  repayments: List<Repayment>,
}

pub type Service = not_yet_posted | serving(CurrentTour) | separated

pub data CurrentTour {
  post: Name,
  since: Date,
  whereabouts: Whereabouts,
  rotation: Rotation?,  // There's none at home.
  repayable: Money,     // What choosing to leave today would cost.
  hardship_credit: Credit,
  may_request: List<Name>,
}

pub data Whereabouts { city: Name, grade: Name, reason: Reason }

// `days_left` is negative once the rotation is overdue.
pub data Rotation { due: Date, days_left: DayCount }

pub data DependentStanding { name: Name, is_at_post: Bool, is_on_home_trip: Bool, leave: Leave }

Standing is Json
Service is Json { tag = :member("status") }

// The standing on the morning of `on`: its events have happened, and the day isn't served yet. It
// fails with a `Refusal` if any of the history makes no sense, even a part after that day.
pub fn Standing.new(policy: Policy, employee: Employee, on: Date) -> Standing fails Refusal {
  spec recorded = Record(policy, employee)

  claim succeeds == record.is_valid(policy, employee)
  claim if fails refusal { refusal.is_first_fault_of(policy, employee) }
  claim if succeeds { result.name == employee.name and result.on == on }
  claim if succeeds { result.has_each_members_leave(recorded, employee.dependents) }
  claim if succeeds { result.service.follows(recorded, on) }
  claim if succeeds { result.lists_all_that_fell_due(recorded) }

  // An ordered move never creates a repayment, whether it's the move in or the move out, and nor
  // does a tour with an evacuation.
  claim if succeeds {
    every due in result.repayments { is_own_doing(due, recorded.by(on.day_number())) }
  }

  // Only the latest move can still be repayable, and only if the employee asked for it and hasn't
  // been evacuated since.
  claim if succeeds {
    result.service.owes_only_for_own_move(recorded.by(on.day_number()))
  }

  career = Career(policy, employee)
  today = on.day_number()
  price = policy.weighted_days_per_trip
  begun = tours.begun_by(career, today)
  Standing {
    name: employee.name,
    on,
    service: service(policy, career, begun, on),
    leave: leave.earned(career, :employee, today, price),
    dependents: employee.dependents.map(name => DependentStanding {
      name,
      is_at_post: career.place_on(:dependent(name), today) is not none,
      is_on_home_trip: career.is_on_trip(:dependent(name), today),
      leave: leave.earned(career, :dependent(name), today, price),
    }),
    repayments: relocation.repayments(begun, policy.repayment_months),
  }
}

fn service(policy: Policy, career: Career, begun: [Tour], on: Date) -> Service {
  spec past = career.record().by(on.day_number())

  proved require identical(career.record().policy, policy)
    and tours.are_tours_of(begun, policy, past)

  claim result.follows(career.record(), on) and result.owes_only_for_own_move(past)

  proof last_move_decides(career, on.day_number())
  match begun.last() {
    none => :not_yet_posted
    some(tour) if tour.end is none => :serving(current_tour(policy, career, tour, on))
    some(_) => :separated
  }
}

fn current_tour(policy: Policy, career: Career, tour: Tour, on: Date) -> CurrentTour {
  proved require identical(career.record().policy, policy)
  proved require career.record().is_in_service(on.day_number())
  proved require tour.start.on.day_number() <= on.day_number()

  claim result.has_terms_of(tour, policy, on.day_number())
  claim result.has_whereabouts_of(career.record(), on.day_number())
  claim result.has_requests_of(career.record(), on)
  claim 0 <= result.repayable <= if tour.start.initiator is :employee { tour.cost } else { 0 }

  today = on.day_number()
  place = career.place_on(:employee, today) else never
  grade = place.city.grades.on(today) else never
  credit = requests.hardship_credit(career, on, policy.credit_months)
  CurrentTour {
    post: tour.post.name,
    since: tour.start.on,
    whereabouts: Whereabouts { city: place.city.name, grade: grade.name, reason: place.reason },
    rotation: tour.due_day_with_all_extensions()
      .map(due => Rotation { due: Date.from_day_number(due), days_left: due - today }),
    repayable: relocation.repayable(tour, today, policy.repayment_months),
    hardship_credit: credit,
    may_request: requests.open_grades(policy, credit).map(open => open.name),
  }
}
