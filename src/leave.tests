import ./samples { arrives, career_of, day, departs, duty, ordered }

test "a trip is earned when its last day is over" {
  career = career_of([ordered("2024-01-01", "Port Moresby")])
  expect earned(career, :employee, day("2024-01-01") + 269, 540) == Leave {
    weighted_days: 538,
    trips_earned: 0,
    trips_taken: 0,
    trips_left: 0,
    toward_next_trip: 538,
  }

  expect earned(career, :employee, day("2024-01-01") + 270, 540) == Leave {
    weighted_days: 540,
    trips_earned: 1,
    trips_taken: 0,
    trips_left: 1,
    toward_next_trip: 0,
  }
}

test "time carries over from post to post, and time at home earns nothing" {
  career = career_of([
    ordered("2024-01-01", "Jakarta"),
    ordered("2024-01-04", "Wellington"),
    ordered("2025-01-01", "Port Moresby"),
  ])
  expect earned(career, :employee, day("2025-01-02"), 5) == Leave {
    weighted_days: 5.75,
    trips_earned: 1,
    trips_taken: 0,
    trips_left: 1,
    toward_next_trip: 0.75,
  }
}

test "a dependent earns at the post's grade, wherever the employee is" {
  career = career_of([
    ordered("2024-01-01", "Jakarta"),
    duty("2024-01-01", "Port Moresby"),
    arrives("2024-01-03", "Ben"),
    departs("2024-01-07", "Ben"),
  ])
  today = day("2024-01-11")
  expect earned(career, :employee, today, 540).weighted_days == 20
  expect earned(career, :dependent("Ben"), today, 540).weighted_days == 5
  expect earned(career, :dependent("Cleo"), today, 540).weighted_days == 0
}
