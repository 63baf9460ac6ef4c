import ./samples { career_of, date, demo_policy, duty, ordered }

test "a grade opens at exactly the credit that it takes" {
  (credit, names) = each((0, "CD"), (9999, "CD"), (10_000, "BCD"), (30_000, "ABCD"))
  expect open_grades(demo_policy(), policy.WeightedDays.units(credit))
      .map(grade => grade.name)
      .join("")
    == names
}

test "only hardship earns credit, and temporary duty counts" {
  career = career_of([ordered("2024-01-01", "London"), duty("2025-01-01", "Jakarta")])
  expect hardship_credit(career, date("2025-01-01"), 60) == 0
  expect hardship_credit(career, date("2025-01-11"), 60) == 2.5
}

test "credit outlasts its tour, and then lapses a day at a time" {
  career = career_of([ordered("2020-01-01", "Port Moresby"), ordered("2020-01-11", "Wellington")])
  expect hardship_credit(career, date("2025-01-01"), 60) == 10
  expect hardship_credit(career, date("2025-01-02"), 60) == 9
  expect hardship_credit(career, date("2025-01-11"), 60) == 0
}

test "the months may reach back past the start of the calendar" {
  expect hardship_credit(career_of([]), date("0001-01-01"), 60) == 0
}
