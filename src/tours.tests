import time { Date }
import ./history { Employee }
import ./samples {
  career_of, day, duty, evacuated, extended, ordered, policy_with, requested, resigns,
}

fn first_rotation(career: Career) -> Text? {
  "{Date.from_day_number(try begun_by(career, calendar.last_day)[0].due_day_with_all_extensions())}"
}

test "a tour ends with the next move, once that has happened" {
  career = career_of([
    ordered("2024-01-01", "Jakarta"),
    requested("2025-01-01", "London"),
    resigns("2026-01-01"),
  ])
  expect begun_by(career, day("2023-12-31")).is_empty()
  expect begun_by(career, day("2024-12-31")).map(tour => tour.end is none) == [true]
  expect begun_by(career, day("2025-01-01")).map(tour => tour.end is none) == [false, true]
  expect begun_by(career, day("2026-01-01")).map(tour => tour.end is none) == [false, false]
}

// Jakarta's limit falls from 36 months to 30 on 2025-07-01.
test "a regrading shortens a tour, but not to before the regrading" {
  (start, due) =
    each(("2022-01-01", "2025-01-01"), ("2022-10-01", "2025-07-01"), ("2024-01-01", "2026-07-01"))
  expect first_rotation(career_of([ordered(start, "Jakarta")])) == due
}

test "an easier grade lengthens only a tour that isn't due yet" {
  (start, due) = each(("2022-06-30", "2025-06-30"), ("2022-07-01", "2026-07-01"))
  policy = policy_with(`"2025-07-01": "C"`, `"2025-07-01": "A"`)
  employee = Employee { name: "Ana", events: [ordered(start, "Jakarta")] }
  expect first_rotation(Career(policy, employee)) == due
}

test "a tour keeps running during temporary duty and evacuation" {
  away = each(duty("2024-02-01", "London"), evacuated("2024-02-01", "Wellington"))
  expect first_rotation(career_of([ordered("2024-01-01", "Port Moresby"), away])) == "2025-07-01"
}

test "a tour that would end past a month's end ends on its last day" {
  expect first_rotation(career_of([ordered("2022-08-31", "Port Moresby")])) == "2024-02-29"
}

test "the latest and longest tour ends on the calendar's last day" {
  policy = policy_with(`"tour_months": 48`, `"tour_months": 1200`)
  employee = Employee { name: "Ana", events: [ordered("9899-12-31", "London")] }
  expect first_rotation(Career(policy, employee)) == "9999-12-31"
}

test "nobody has to rotate out of the home city" {
  expect first_rotation(career_of([ordered("2024-01-01", "Wellington")])) is none
}

// The limit becomes 48 months, which ends on 2027-01-01.
test "an easier grade and an extension give the later of their dates" {
  (until, due) =
    each(("2026-12-31", "2027-01-01"), ("2027-01-02", "2027-01-02"), ("9899-12-31", "9899-12-31"))
  policy = policy_with(`"2025-07-01": "C"`, `"2025-07-01": "A"`)
  events = [ordered("2023-01-01", "Jakarta"), extended("2024-01-01", until)]
  expect first_rotation(Career(policy, Employee { name: "Ana", events })) == due
}
