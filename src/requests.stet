// Which grades of post someone may request next. Recent hardship opens the sought-after ones.
import time { Date }
import ./calendar { Months, Period }
import ./career { Career }
import ./ledger
import ./policy { Credit, Grade, Policy }
import ./record { Record }

// What the weights added to the employee's days abroad, over the last `months`.
pub fn hardship_credit(career: Career, today: Date, months: Months) -> Credit {
  claim result.units == credit_units(career.record(), today, months)

  from = if today.plus_months(-months) is some(date) {
    date.day_number()
  } else {
    calendar.first_day
  }

  ledger.weighted_days(career, :employee, Period { from, until: today.day_number() }, above: 1)
}

pub fn open_grades(policy: Policy, credit: Credit) -> List<Grade> {
  claim every grade: Grade {
    result.has(grade) == (policy.grades.has(grade) and grade.terms.credit_to_request <= credit)
  }

  // Nobody who has to rotate is left with nowhere to go.
  claim not result.is_empty()

  policy.grades.filter(grade => grade.terms.credit_to_request <= credit)
}

pub proof fn more_credit_closes_no_grade(policy: Policy, less: Credit, more: Credit) {
  require less <= more

  claim every grade in open_grades(policy, less) { open_grades(policy, more).has(grade) }
}

// Each day abroad since the same date `months` ago earns the part of its weight that's above 1.
pub spec fn credit_units(recorded: Record, today: Date, months: Months) -> Int {
  from = if today.plus_months(-months) is some(date) {
    date.day_number()
  } else {
    calendar.first_day
  }

  ledger.worth(recorded, :employee, Period { from, until: today.day_number() }, 1)
}
