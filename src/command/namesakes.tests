// Which records of the same name the command refuses, and the near misses that it accepts.
import json
import server/scenarios { CommandResult, run_command }
import ../history { Employee }
import ../main { with_files }
import ../samples {
  arrives, demo_policy_json, demo_staff_json, ordered, requested, resigns, staff_json,
}

test "a record that's pasted twice is refused" with scenarios {
  [mere, tom] = json.decode_strict<List<Employee>>(demo_staff_json) else panic("the demo has two")
  stderr = "postings: employee 3, Tom Reid: overlaps employee 1, "
    + "whose record has the same name and shares a day of service\n"
  with_files(demo_policy_json, staff_json([tom, mere, tom]), () => {
    expect run_command("standing p s --on 2026-03-01") == CommandResult { exit_code: 1, stderr }
  })
}

fn served_2025() -> Employee {
  Employee { name: "Ana", events: [ordered("2025-01-01", "Port Moresby"), resigns("2026-01-01")] }
}

test "a misdated rehire is refused before its day comes" with scenarios {
  rehired = Employee { name: "Ana", events: [ordered("2025-06-01", "London")] }
  stderr = "postings: employee 2, Ana: overlaps employee 1, "
    + "whose record has the same name and shares a day of service\n"
  with_files(demo_policy_json, staff_json([rehired, served_2025()]), () => {
    expect run_command("days p s --on 2025-03-01") == CommandResult { exit_code: 1, stderr }
  })
}

test "a rehire on the day of leaving, and other near misses, are accepted" with scenarios {
  staff = [
    served_2025(),
    Employee { name: "Ana", events: [ordered("2026-01-01", "London")] },
    Employee { name: "Ana", events: [] },
    Employee {
      name: "Eru",
      dependents: ["Sam"],
      events: [
        ordered("2024-12-31", "London"),
        arrives("2024-12-31", "Sam"),
        ordered("2025-01-01", "Port Moresby"),
        arrives("2025-01-01", "Sam"),
      ],
    },
    Employee {
      name: "Tom",
      events: [requested("2025-01-01", "London", 9000), resigns("2025-01-01")],
    },
  ]
  stdout = """
    Employee     Ana
    Standing on  2026-03-01
    Post         none, has left the service
    Home trips   1 left (1 earned, 0 taken), and 190.00 weighted days toward the next

    Employee         Ana
    Standing on      2026-03-01
    Post             London, since 2026-01-01
    Now in           London, grade A (at post)
    Must rotate      2030-01-01 (1,402 days left)
    May request      C, D (hardship credit 0.00)
    Still repayable  0.00
    Home trips       0 left (0 earned, 0 taken), and 59.00 weighted days toward the next

    Employee     Ana
    Standing on  2026-03-01
    Post         none yet
    Home trips   0 left (0 earned, 0 taken), and 0.00 weighted days toward the next

    Employee         Eru
    Standing on      2026-03-01
    Post             Port Moresby, since 2025-01-01
    Now in           Port Moresby, grade D (at post)
    Must rotate      2026-07-01 (122 days left)
    May request      A, B, C, D (hardship credit 424.00)
    Still repayable  0.00
    Home trips       1 left (1 earned, 0 taken), and 309.00 weighted days toward the next
      Sam (at post)  1 left (1 earned, 0 taken), and 309.00 weighted days toward the next

    Employee     Tom
    Standing on  2026-03-01
    Post         none, has left the service
    Fell due     9,000.00 on leaving London, 2025-01-01
    Home trips   0 left (0 earned, 0 taken), and 0.00 weighted days toward the next

    """
  with_files(demo_policy_json, staff_json(staff), () => {
    expect run_command("standing p s --on 2026-03-01") == CommandResult { stdout }
  })
}

test "a record that's refused for an overlap is still compared with those below" with scenarios {
  staff = [
    Employee { name: "Ana", events: [ordered("2023-01-01", "London"), resigns("2024-01-01")] },
    Employee { name: "Ana", events: [ordered("2023-12-31", "Jakarta"), resigns("2025-01-01")] },
    Employee { name: "Ana", events: [ordered("2024-12-31", "Singapore")] },
  ]
  why = "whose record has the same name and shares a day of service"
  stderr = "postings: employee 2, Ana: overlaps employee 1, {why}\n"
    + "postings: employee 3, Ana: overlaps employee 2, {why}\n"
  with_files(demo_policy_json, staff_json(staff), () => {
    expect run_command("standing p s --on 2026-03-01") == CommandResult { exit_code: 1, stderr }
  })
}
