// The library's front door: where an employee stands on a given day.
import json { Json }
import time { Date }
import ./assignment { Reason }
import ./career { Career }
import ./history { Employee, Event, Money, Move }
import ./leave { Leave }
import ./policy { Credit, Name, Policy }
import ./record { Record }
import ./relocation { Repayment }
import ./requests
import ./tours { Tour }

pub data Standing {
  name: Name,
  on: Date,
  service: Service,
  leave: Leave,
  dependents: List<DependentStanding>,
  repayments: List<Repayment>,
}

pub type Service = not_yet_posted | serving(CurrentTour) | separated

pub data CurrentTour {
  post: Name,
  since: Date,
  whereabouts: Whereabouts,
  rotation: Rotation?,  // There's none at home.
  repayable: Money,     // What choosing to leave today would cost.
  hardship_credit: Credit,
  may_request: List<Name>,
}

pub data Whereabouts { city: Name, grade: Name, reason: Reason }

// `days_left` is negative once the rotation is overdue.
pub data Rotation { due: Date, days_left: Int }

pub data DependentStanding { name: Name, is_at_post: Bool, leave: Leave }

Standing is Json
Service is Json { tag = :member("status") }

// The standing on the morning of `on`: its events have happened, and the day isn't served yet. It
// fails with a `career.Refusal` if any of the history makes no sense, even a part after that day.
pub fn Standing.new(policy: Policy, employee: Employee, on: Date) -> Standing {
  spec recorded = Record(policy, employee)

  claim succeeds == record.is_valid(policy, employee)
  claim if succeeds { result.name == employee.name and result.on == on }
  claim if succeeds { result.has_each_members_leave(recorded, employee.dependents) }

  // An ordered move never creates a repayment, whether it's the move in or the move out.
  claim if succeeds {
    every due in result.repayments { is_own_doing(due, recorded.moves_by(on.day_number())) }
  }

  career = Career(policy, employee)
  today = on.day_number()
  price = policy.weighted_days_per_trip
  begun = tours.begun_by(career, today)
  service: Service = match begun.last() {
    none => :not_yet_posted
    some(tour) if tour.end is none => :serving(current_tour(policy, career, tour, on))
    some(_) => :separated
  }

  Standing {
    name: employee.name,
    on,
    service,
    leave: leave.earned(career, :employee, today, price),
    dependents: employee.dependents.map(name => DependentStanding {
      name,
      is_at_post: career.place_on(:dependent(name), today) is not none,
      leave: leave.earned(career, :dependent(name), today, price),
    }),
    repayments: begun.filter_map(tour => relocation.repayment(tour, policy.repayment_months)),
  }
}

fn current_tour(policy: Policy, career: Career, tour: Tour, on: Date) -> CurrentTour {
  today = on.day_number()
  place = career.place_on(:employee, today) else panic("someone on a tour is somewhere")
  grade = place.city.grades.on(today) else panic("a career has only graded cities")
  credit = requests.hardship_credit(career, on, policy.credit_months)
  CurrentTour {
    post: tour.post.name,
    since: tour.start.on,
    whereabouts: Whereabouts { city: place.city.name, grade: grade.name, reason: place.reason },
    rotation: tour.rotation_day()
      .map(due => Rotation { due: Date.from_day_number(due), days_left: due - today }),
    repayable: relocation.repayable(tour, today, policy.repayment_months),
    hardship_credit: credit,
    may_request: requests.open_grades(policy, credit).map(open => open.name),
  }
}

// Each member of the family is listed, with what their own days have earned.
spec fn Standing.has_each_members_leave(self, recorded: Record, dependents: [Name]) -> Bool {
  today = @on.day_number()
  price = recorded.policy.weighted_days_per_trip
  @leave.is_earned_by(:employee, recorded, today, price)
    and @dependents.size == dependents.size
    and every at, dependent in @dependents {
      dependent.name == dependents[at]
        and dependent.is_at_post == (recorded.place(:dependent(dependent.name), today) is not none)
        and dependent.leave.is_earned_by(:dependent(dependent.name), recorded, today, price)
    }
}

// The employee asked for a move to that post, which cost at least as much, and the very next move
// was their own choice to leave it on that day.
spec fn is_own_doing(due: Repayment, moves: [Event]) -> Bool {
  any at in 0..moves.size - 1 {
    moves[at].change.value is :posting(posting)
      and posting.initiator is :employee
      and posting.city == due.post
      and 0 < due.amount <= posting.cost
      and moves[at + 1].is_move(Move { on: due.on, initiator: :employee })
  }
}
