// Which postings the command refuses, and the near misses that it accepts.
import server/scenarios { CommandResult, run_command }
import ../history { Employee, Event }
import ../main { with_files }
import ../samples {
  arrives, demo_policy_json, departs, ordered, requested, staff_json, steady_policy_json,
}

test "a posting away and back on one day is refused" with scenarios {
  events = [
    ordered("2025-01-01", "Port Moresby"),
    ordered("2026-06-30", "London"),
    ordered("2026-06-30", "Port Moresby"),
  ]
  stderr = "postings: employee 1, Ana: event 3, on 2026-06-30: "
    + "that city was the employee's post on the day before\n"
  command = "{each("standing", "days")} p s --on 2026-08-01"
  staff = [Employee { name: "Ana", events }]
  with_files(steady_policy_json, staff_json(staff), () => {
    expect run_command(command) == CommandResult { exit_code: 1, stderr }
  })
}

test "a return after a day elsewhere begins a tour" with scenarios {
  events = [
    ordered("2025-01-01", "Port Moresby"),
    ordered("2026-06-30", "London"),
    ordered("2026-07-01", "Port Moresby"),
  ]
  stdout = """
    Employee         Ana
    Standing on      2026-08-01
    Post             Port Moresby, since 2026-07-01
    Now in           Port Moresby, grade D (at post)
    Must rotate      2028-01-01 (518 days left)
    May request      A, B, D (hardship credit 576.00)
    Still repayable  0.00
    Home trips       2 left (2 earned, 0 taken), and 73.00 weighted days toward the next

    """
  staff = [Employee { name: "Ana", events }]
  with_files(steady_policy_json, staff_json(staff), () => {
    expect run_command("standing p s --on 2026-08-01") == CommandResult { stdout }
  })
}

test "a posting that corrects another on the same day is refused" with scenarios {
  events = [requested("2025-01-01", "London", 9000), requested("2025-01-01", "Jakarta", 5000)]
  stderr = "postings: employee 1, Ana: event 2, on 2025-01-01: "
    + "there's already a posting on that day\n"
  staff = [Employee { name: "Ana", events }]
  with_files(demo_policy_json, staff_json(staff), () => {
    expect run_command("standing p s --on 2026-03-01") == CommandResult { exit_code: 1, stderr }
  })
}

test "a second posting is refused whatever comes between, and before its day comes" with scenarios {
  (city, why) = each(
    ("Port Moresby", "that city was the employee's post on the day before"),
    ("London", "the employee is already posted to that city"),
    ("Wellington", "there's already a posting on that day"),
  )
  events = [
    ordered("2025-01-01", "Port Moresby"),
    ordered("2026-06-30", "London"),
    arrives("2026-06-30", "Kai"),
    requested("2026-06-30", city),
    ordered("2026-06-30", "Port Moresby"),
  ]
  stderr = "postings: employee 1, Ana: event 4, on 2026-06-30: {why}\n"
  staff = [Employee { name: "Ana", dependents: ["Kai"], events }]
  with_files(steady_policy_json, staff_json(staff), () => {
    expect run_command("standing p s --on 2025-06-01") == CommandResult { exit_code: 1, stderr }
  })
}

test "of three postings on one day, the second is the one that's refused" with scenarios {
  left: List<Event> = [ordered("2025-01-01", "Port Moresby"), ordered("2026-06-30", "London")]
  sound = Employee { name: "Ana", events: left + [ordered("2026-07-01", "Port Moresby")] }
  eru = Employee {
    name: "Eru",
    events: left + [ordered("2026-06-30", "Jakarta"), ordered("2026-06-30", "London")],
  }

  stderr = "postings: employee 2, Eru: event 3, on 2026-06-30: "
    + "there's already a posting on that day\n"
  with_files(steady_policy_json, staff_json([sound, eru]), () => {
    expect run_command("standing p s --on 2026-08-01") == CommandResult { exit_code: 1, stderr }
  })
}

test "a posting is refused if an arrival is listed above it on that day" with scenarios {
  events = [
    ordered("2023-01-01", "London"),
    arrives("2025-01-01", "Sam"),
    ordered("2025-01-01", "Port Moresby"),
  ]
  stderr = "postings: employee 1, Ana: event 3, on 2025-01-01: "
    + "an arrival is listed above it on that day\n"
  staff = [Employee { name: "Ana", dependents: ["Sam"], events }]
  with_files(demo_policy_json, staff_json(staff), () => {
    expect run_command("standing p s --on 2026-03-01") == CommandResult { exit_code: 1, stderr }
  })
}

test "a posting after an arrival is refused whatever comes between, even in advance"
    with scenarios {
  events = [
    ordered("2024-06-01", "London"),
    arrives("2025-01-01", "Sam"),
    departs("2025-01-01", "Sam"),
    ordered("2025-01-01", "Jakarta"),
  ]
  stderr = "postings: employee 1, Ana: event 4, on 2025-01-01: "
    + "an arrival is listed above it on that day\n"
  staff = [Employee { name: "Ana", dependents: ["Sam"], events }]
  with_files(demo_policy_json, staff_json(staff), () => {
    expect run_command("days p s --on 2024-12-01 --json") == CommandResult { exit_code: 1, stderr }
  })
}
