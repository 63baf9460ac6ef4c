// What an evacuation cancels, and how it differs from temporary duty.
import server/scenarios { CommandResult, run_command }
import ../history { Employee, Event }
import ../main { with_files }
import ../policy { Name }
import ../samples {
  arrives, demo_policy_json, departs, duty, evacuated, event, requested, resigns, staff_json,
  steady_policy_json,
}

fn asked_for_jakarta(name: Name, later: List<Event>) -> Employee {
  Employee { name, events: [requested("2025-01-01", "Jakarta", 7300)] + later }
}

test "an evacuee who asks to leave owes only for the new move" with scenarios {
  ben = asked_for_jakarta("Ben", [
    evacuated("2025-02-01", "Wellington"),
    requested("2025-09-01", "London", 14600),
  ])
  stdout = """
    Employee         Ben
    Standing on      2025-10-01
    Post             London, since 2025-09-01
    Now in           London, grade A (at post)
    Must rotate      2029-09-01 (1,431 days left)
    May request      B, D (hardship credit 7.75)
    Still repayable  14,000.00
    Home trips       0 left (0 earned, 0 taken), and 68.75 weighted days toward the next

    """
  with_files(steady_policy_json, staff_json([ben]), () => {
    expect run_command("standing p s --on 2025-10-01") == CommandResult { stdout }
  })
}

test "going back to the post doesn't bring the cost back, even on the same day" with scenarios {
  ben = asked_for_jakarta("Ben", [
    evacuated("2025-02-01", "Wellington"),
    event("2025-03-01", :evacuation_end),
  ])
  cara = asked_for_jakarta("Cara", [
    evacuated("2025-02-01", "London"),
    event("2025-02-01", :evacuation_end),
    resigns("2025-09-01"),
  ])
  stdout = """
    Employee         Ben
    Standing on      2025-10-01
    Post             Jakarta, since 2025-01-01
    Now in           Jakarta, grade B (at post)
    Must rotate      2028-01-01 (822 days left)
    May request      B, D (hardship credit 61.25)
    Still repayable  0.00
    Home trips       0 left (0 earned, 0 taken), and 306.25 weighted days toward the next

    Employee     Cara
    Standing on  2025-10-01
    Post         none, has left the service
    Home trips   0 left (0 earned, 0 taken), and 303.75 weighted days toward the next

    """
  with_files(steady_policy_json, staff_json([ben, cara]), () => {
    expect run_command("standing p s --on 2025-10-01") == CommandResult { stdout }
  })
}

test "an evacuation cancels the cost from its own day, and no sooner" with scenarios {
  ben = asked_for_jakarta("Ben", [evacuated("2025-02-01", "Wellington")])
  cara = asked_for_jakarta("Cara", [evacuated("2025-02-02", "Wellington")])
  stdout = """
    Employee         Ben
    Standing on      2025-02-01
    Post             Jakarta, since 2025-01-01
    Now in           Wellington, grade A (evacuated)
    Must rotate      2028-01-01 (1,064 days left)
    May request      B, D (hardship credit 7.75)
    Still repayable  0.00
    Home trips       0 left (0 earned, 0 taken), and 38.75 weighted days toward the next

    Employee         Cara
    Standing on      2025-02-01
    Post             Jakarta, since 2025-01-01
    Now in           Jakarta, grade B (at post)
    Must rotate      2028-01-01 (1,064 days left)
    May request      B, D (hardship credit 7.75)
    Still repayable  6,990.00
    Home trips       0 left (0 earned, 0 taken), and 38.75 weighted days toward the next

    """
  with_files(steady_policy_json, staff_json([ben, cara]), () => {
    expect run_command("standing p s --on 2025-02-01") == CommandResult { stdout }
  })
}

test "on the day of a posting, the order decides which tour an evacuation is in" with scenarios {
  evacuation = evacuated("2025-09-01", "Wellington")
  posting = requested("2025-09-01", "London", 14600)
  ben = asked_for_jakarta("Ben", [evacuation, posting])
  cara = asked_for_jakarta("Cara", [posting, evacuation])
  stdout = """
    Employee         Ben
    Standing on      2025-10-01
    Post             London, since 2025-09-01
    Now in           London, grade A (at post)
    Must rotate      2029-09-01 (1,431 days left)
    May request      B, D (hardship credit 60.75)
    Still repayable  14,000.00
    Home trips       0 left (0 earned, 0 taken), and 333.75 weighted days toward the next

    Employee         Cara
    Standing on      2025-10-01
    Post             London, since 2025-09-01
    Now in           Wellington, grade A (evacuated)
    Must rotate      2029-09-01 (1,431 days left)
    May request      B, D (hardship credit 60.75)
    Still repayable  0.00
    Fell due         4,870.00 on leaving Jakarta, 2025-09-01
    Home trips       0 left (0 earned, 0 taken), and 303.75 weighted days toward the next

    """
  with_files(steady_policy_json, staff_json([ben, cara]), () => {
    expect run_command("standing p s --on 2025-10-01") == CommandResult { stdout }
  })
}

test "temporary duty and a family's departure cancel nothing" with scenarios {
  var ben = asked_for_jakarta("Ben", [
    arrives("2025-01-01", "Kai"),
    departs("2025-02-01", "Kai"),
    duty("2025-02-01", "Wellington"),
    resigns("2025-09-01"),
  ])
  ben.dependents = ["Kai"]
  stdout = """
    Employee      Ben
    Standing on   2025-10-01
    Post          none, has left the service
    Fell due      4,870.00 on leaving Jakarta, 2025-09-01
    Home trips    0 left (0 earned, 0 taken), and 38.75 weighted days toward the next
      Kai (away)  0 left (0 earned, 0 taken), and 38.75 weighted days toward the next

    """
  with_files(steady_policy_json, staff_json([ben]), () => {
    expect run_command("standing p s --on 2025-10-01") == CommandResult { stdout }
  })
}

fn on_duty_from_london(name: Name, later: List<Event>) -> Employee {
  earlier: List<Event> = [
    requested("2025-01-01", "London", 9000),
    arrives("2025-01-01", "Sam"),
    duty("2025-02-01", "Port Moresby"),
  ]
  Employee { name, dependents: ["Sam"], events: earlier + later }
}

test "an evacuation during temporary duty is refused, with both ways to record it" with scenarios {
  ana = on_duty_from_london("Ana", [evacuated("2025-03-01", "Singapore")])
  stderr = "postings: employee 1, Ana: event 4, on 2025-03-01: the employee is on temporary duty. "
    + "If the city of duty was evacuated, record a second temporary_duty. If the post was, "
    + "end the duty, record the evacuation, and begin the duty again if it goes on\n"
  with_files(demo_policy_json, staff_json([ana]), () => {
    expect run_command("standing p s --on 2025-09-01") == CommandResult { exit_code: 1, stderr }
  })
}

test "leaving the city of duty cancels nothing, and an evacuation of the post does" with scenarios {
  ana = on_duty_from_london("Ana", [duty("2025-03-01", "Singapore")])
  ben = on_duty_from_london("Ben", [
    event("2025-03-01", :temporary_duty_end),
    evacuated("2025-03-01", "Singapore"),
    duty("2025-03-01", "Port Moresby"),
  ])
  stdout = """
    Employee         Ana
    Standing on      2025-09-01
    Post             London, since 2025-01-01
    Now in           Singapore, grade A (temporary duty)
    Must rotate      2029-01-01 (1,218 days left)
    May request      C, D (hardship credit 28.00)
    Still repayable  6,004.10
    Home trips       0 left (0 earned, 0 taken), and 271.00 weighted days toward the next
      Sam (at post)  0 left (0 earned, 0 taken), and 243.00 weighted days toward the next

    Employee         Ben
    Standing on      2025-09-01
    Post             London, since 2025-01-01
    Now in           Port Moresby, grade D (temporary duty)
    Must rotate      2029-01-01 (1,218 days left)
    May request      B, C, D (hardship credit 212.00)
    Still repayable  0.00
    Home trips       0 left (0 earned, 0 taken), and 455.00 weighted days toward the next
      Sam (away)     0 left (0 earned, 0 taken), and 59.00 weighted days toward the next

    """
  with_files(demo_policy_json, staff_json([ana, ben]), () => {
    expect run_command("standing p s --on 2025-09-01") == CommandResult { stdout }
  })
}
