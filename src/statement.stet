// The days behind a standing, so that someone can check them.
part proofs/statement

import json { Json }
import time { Date }
import ./assignment { Member, Reason }
import ./calendar { Day, Period }
import ./career { Career, Refusal }
import ./history { Employee }
import ./ledger { Stretch }
import ./policy { Name, Policy, WeightedDays }
import ./record { Record }

pub data Statement { name: Name, stays: List<Stay>, dependents: List<DependentStays> }
pub data DependentStays { name: Name, stays: List<Stay> }

// The days from `first` to `last`, including both.
pub data Stay {
  first: Date,
  last: Date,
  days: Int,
  city: Name,
  reason: Reason,
  grade: Name,
  weighted_days: WeightedDays,
}

Statement is Json

// Lists the days before `on`. It fails with a `Refusal` if the history makes no sense.
pub fn Statement.new(policy: Policy, employee: Employee, on: Date) -> Statement fails Refusal {
  spec recorded = Record(policy, employee)

  claim succeeds == record.is_valid(policy, employee)
  claim if fails refusal { refusal.is_first_fault_of(policy, employee) }
  claim if succeeds {
    result.name == employee.name
      and are_days_of(result.stays, :employee, recorded, on)
      and result.dependents.size == employee.dependents.size
      and every at, dependent in result.dependents {
        dependent.name == employee.dependents[at]
          and are_days_of(dependent.stays, :dependent(dependent.name), recorded, on)
      }
  }

  career = Career(policy, employee)
  Statement {
    name: employee.name,
    stays: stays(career, :employee, on),
    dependents: employee.dependents.map(name => DependentStays {
      name,
      stays: stays(career, :dependent(name), on),
    }),
  }
}

fn stays(career: Career, member: Member, on: Date) -> List<Stay> {
  claim are_days_of(result, member, career.record(), on)

  period = Period.before(on.day_number())
  parts = ledger.stretches(career, member, period)
  proof one_city_per_name(parts, career, member)
  whole = joined(parts)

  // Joining still counts each day once.
  prove ledger.counts_each_day_once(whole, career, member, period)

  rows = whole.map(stretch => Stay(stretch))
  proof rows_are_days(rows, whole, career, member, on)
  rows
}

fn Stay.new(stretch: Stretch) -> Stay {
  proved require stretch.period.from < stretch.period.until

  claim result.shows(stretch)

  Stay {
    first: Date.from_day_number(stretch.period.from),
    last: Date.from_day_number(stretch.period.until - 1),
    days: stretch.period.days(),
    city: stretch.place.city.name,
    reason: stretch.place.reason,
    grade: stretch.grade.name,
    weighted_days: stretch.weighted_days(),
  }
}

// The ledger is cut at every event, even one that only moved someone else.
fn joined(stretches: [Stretch]) -> List<Stretch> {
  proved require has_one_city_per_name(stretches)
  proved require every stretch in stretches { stretch.period.from < stretch.period.until }

  claim every day: Day {
    ledger.times_counted(result, day) == ledger.times_counted(stretches, day)
  }

  claim is_made_of(result, stretches)

  var whole = List<Stretch>()
  for stretch in stretches {
    invariant is_made_of(whole, stretches)

    if edit whole.last() is some(previous) and continues(previous, stretch) {
      previous.period.until = stretch.period.until
    } else {
      whole.push(stretch)
    }
  }

  whole
}

fn continues(previous: Stretch, next: Stretch) -> Bool {
  previous.period.until == next.period.from
    and previous.place.city.name == next.place.city.name
    and previous.place.reason == next.place.reason
    and previous.grade == next.grade
}

// Each day before `on` that the member had a place is in exactly one row, and no other day is in
// any.
spec fn are_days_of(rows: [Stay], member: Member, recorded: Record, on: Date) -> Bool {
  opaque

  (every day: Day {
    rows.count(row => row.has(day))
      == if day < on.day_number() and recorded.place(member, day) is not none { 1 } else { 0 }
  })
    and every row in rows {
      row.days == row.last.day_number() - row.first.day_number() + 1
        and row.days > 0
        and every day: Day {
          if row.has(day) { row.is_true_of(day, member, recorded) }
        }
    }
}

spec fn Stay.has(self, day: Day) -> Bool { @first.day_number() <= day <= @last.day_number() }

spec fn Stay.is_true_of(self, day: Day, member: Member, recorded: Record) -> Bool {
  recorded.place(member, day) is some(place)
    and place.city.grades.on(day) is some(grade)
    and @city == place.city.name
    and @reason == place.reason
    and @grade == grade.name
    and @weighted_days.units
      == if place.city.is_home { 0 } else { @days * grade.terms.weight.units }
}
