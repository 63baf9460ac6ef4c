// The days behind a standing, so that someone can check them.
import json { Json }
import time { Date }
import ./assignment { Member, Reason }
import ./calendar { Period }
import ./career { Career }
import ./history { Employee }
import ./ledger { Stretch }
import ./policy { Name, Policy, WeightedDays }

pub data Statement { name: Name, stays: List<Stay>, dependents: List<DependentStays> }
pub data DependentStays { name: Name, stays: List<Stay> }

// The days from `first` to `last`, including both.
pub data Stay {
  first: Date,
  last: Date,
  days: Int,
  city: Name,
  reason: Reason,
  grade: Name,
  weighted_days: WeightedDays,
}

Statement is Json

// Lists the days before `on`. It fails with a `career.Refusal` if the history makes no sense.
pub fn Statement.new(policy: Policy, employee: Employee, on: Date) -> Statement {
  career = Career(policy, employee)
  Statement {
    name: employee.name,
    stays: stays(career, :employee, on),
    dependents: employee.dependents.map(name => DependentStays {
      name,
      stays: stays(career, :dependent(name), on),
    }),
  }
}

fn stays(career: Career, member: Member, on: Date) -> List<Stay> {
  joined(ledger.stretches(career, member, Period.before(on.day_number()))).map(stretch => Stay {
    first: Date.from_day_number(stretch.period.from),
    last: Date.from_day_number(stretch.period.until - 1),
    days: stretch.period.days(),
    city: stretch.place.city.name,
    reason: stretch.place.reason,
    grade: stretch.grade.name,
    weighted_days: stretch.weighted_days(),
  })
}

// The ledger is cut at every event, even one that only moved someone else.
fn joined(stretches: [Stretch]) -> List<Stretch> {
  var whole = List<Stretch>()
  for stretch in stretches {
    if edit whole.last() is some(previous) and continues(previous, stretch) {
      previous.period.until = stretch.period.until
    } else {
      whole.push(stretch)
    }
  }

  whole
}

fn continues(previous: Stretch, next: Stretch) -> Bool {
  previous.period.until == next.period.from
    and previous.place.city.name == next.place.city.name
    and previous.place.reason == next.place.reason
    and previous.grade == next.grade
}
