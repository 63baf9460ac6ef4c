// How home trips are spent, shown, ended and refused.
import json
import server/scenarios { CommandResult, run_command }
import ../history { Employee, Event }
import ../main { with_files }
import ../policy { Name }
import ../samples {
  arrives, comes_back, demo_policy_json, demo_staff_json, departs, duty, evacuated, event,
  goes_home, ordered, requested, staff_json, steady_policy_json,
}

fn travelling_family() -> Employee {
  Employee {
    name: "Ana",
    dependents: ["Sam", "Kit"],
    events: [
      requested("2025-01-01", "Port Moresby", 10920),
      arrives("2025-01-01", "Sam"),
      arrives("2025-01-02", "Kit"),
      goes_home("2025-09-28"),
      goes_home("2025-09-28", "Sam"),
      comes_back("2025-10-18"),
      comes_back("2025-10-28", "Sam"),
      goes_home("2025-12-20", "Kit"),
    ],
  }
}

test "each person spends their own trips, and one that's only booked isn't taken" with scenarios {
  stdout = """
    Employee           Ana
    Standing on        2025-10-20
    Post               Port Moresby, since 2025-01-01
    Now in             Port Moresby, grade D (at post)
    Must rotate        2026-07-01 (254 days left)
    May request        B, D (hardship credit 272.00)
    Still repayable    5,080.00
    Home trips         0 left (1 earned, 1 taken), and 4.00 weighted days toward the next
      Sam (home trip)  0 left (1 earned, 1 taken), and 0.00 weighted days toward the next
      Kit (at post)    1 left (1 earned, 0 taken), and 42.00 weighted days toward the next

    """
  with_files(steady_policy_json, staff_json([travelling_family()]), () => {
    expect run_command("standing p s --on 2025-10-20") == CommandResult { stdout }
  })
}

test "a trip is a row at home for the employee, and no row for a dependent" with scenarios {
  stdout = """
    Who    From        Through     City          Why        Grade  Days  Weighted
    Ana    2025-01-01  2025-09-27  Port Moresby  at post    D       270    540.00
    Ana    2025-09-28  2025-10-17  Wellington    home trip  A        20      0.00
    Ana    2025-10-18  2025-11-30  Port Moresby  at post    D        44     88.00
      Sam  2025-01-01  2025-09-27  Port Moresby  at post    D       270    540.00
      Sam  2025-10-28  2025-11-30  Port Moresby  at post    D        34     68.00
      Kit  2025-01-02  2025-11-30  Port Moresby  at post    D       333    666.00

    """
  with_files(steady_policy_json, staff_json([travelling_family()]), () => {
    expect run_command("days p s --on 2025-12-01") == CommandResult { stdout }
  })
}

test "the JSON on the first morning of a trip" with scenarios {
  stdout = `{"name":"Ana","on":"2025-09-28",`
    + `"service":{"status":"serving","post":"Port Moresby","since":"2025-01-01",`
    + `"whereabouts":{"city":"Wellington","grade":"A","reason":"home_trip"},`
    + `"rotation":{"due":"2026-07-01","days_left":276},"repayable":5520.00,`
    + `"hardship_credit":270.00,"may_request":["B","D"]},`
    + `"leave":{"weighted_days":540.00,"trips_earned":1,"trips_taken":1,"trips_left":0,`
    + `"toward_next_trip":0.00},`
    + `"dependents":[{"name":"Sam","is_at_post":false,"is_on_home_trip":true,`
    + `"leave":{"weighted_days":540.00,"trips_earned":1,"trips_taken":1,"trips_left":0,`
    + `"toward_next_trip":0.00}},`
    + `{"name":"Kit","is_at_post":true,"is_on_home_trip":false,`
    + `"leave":{"weighted_days":538.00,"trips_earned":0,"trips_taken":0,"trips_left":0,`
    + `"toward_next_trip":538.00}}],`
    + `"repayments":[]}`
    + "\n"
  with_files(steady_policy_json, staff_json([travelling_family()]), () => {
    expect run_command("standing p s --on 2025-09-28 --json") == CommandResult { stdout }
  })
}

fn went_home_with_jo(name: Name, later: List<Event>) -> Employee {
  earlier: List<Event> = [
    requested("2025-01-01", "Port Moresby", 10920),
    arrives("2025-01-01", "Jo"),
    goes_home("2025-10-01"),
    goes_home("2025-10-01", "Jo"),
  ]
  Employee { name, dependents: ["Jo"], events: earlier + later }
}

test "an evacuation ends a dependent's trip, and waits for the employee's" with scenarios {
  evacuation = evacuated("2025-10-10", "Jakarta")
  ben = went_home_with_jo("Ben", [evacuation])
  cal = went_home_with_jo("Cal", [evacuation, comes_back("2025-10-21")])
  stdout = """
    Employee         Ben
    Standing on      2025-11-01
    Post             Port Moresby, since 2025-01-01
    Now in           Wellington, grade A (home trip)
    Must rotate      2026-07-01 (242 days left)
    May request      B, D (hardship credit 273.00)
    Still repayable  0.00
    Home trips       0 left (1 earned, 1 taken), and 6.00 weighted days toward the next
      Jo (away)      0 left (1 earned, 1 taken), and 6.00 weighted days toward the next

    Employee         Cal
    Standing on      2025-11-01
    Post             Port Moresby, since 2025-01-01
    Now in           Jakarta, grade B (evacuated)
    Must rotate      2026-07-01 (242 days left)
    May request      B, D (hardship credit 275.75)
    Still repayable  0.00
    Home trips       0 left (1 earned, 1 taken), and 19.75 weighted days toward the next
      Jo (away)      0 left (1 earned, 1 taken), and 6.00 weighted days toward the next

    """
  with_files(steady_policy_json, staff_json([ben, cal]), () => {
    expect run_command("standing p s --on 2025-11-01") == CommandResult { stdout }
  })
}

test "a trip that an evacuation ended can't be ended again" with scenarios {
  ben = went_home_with_jo("Ben", [
    evacuated("2025-10-10", "Jakarta"),
    event("2025-10-15", :evacuation_end),
    comes_back("2025-10-21"),
    comes_back("2025-10-21", "Jo"),
  ])
  stderr = "postings: employee 1, Ben: event 8, on 2025-10-21: the traveller isn't on a home trip\n"
  with_files(steady_policy_json, staff_json([ben]), () => {
    expect run_command("standing p s --on 2025-11-01") == CommandResult { exit_code: 1, stderr }
  })
}

test "a trip stays spent, whatever ends it and however soon" with scenarios {
  dee = went_home_with_jo("Dee", [requested("2025-10-21", "London")])
  eru = went_home_with_jo("Eru", [
    duty("2025-10-11", "Jakarta"),
    departs("2025-10-15", "Jo"),
    event("2025-10-21", :temporary_duty_end),
  ])
  fay = Employee {
    name: "Fay",
    events: [
      ordered("2025-01-01", "Port Moresby"),
      goes_home("2025-10-01"),
      comes_back("2025-10-01"),
    ],
  }

  stdout = """
    Employee         Dee
    Standing on      2025-11-01
    Post             London, since 2025-10-21
    Now in           London, grade A (at post)
    Must rotate      2029-10-21 (1,450 days left)
    May request      B, D (hardship credit 273.00)
    Still repayable  0.00
    Fell due         5,060.00 on leaving Port Moresby, 2025-10-21
    Home trips       0 left (1 earned, 1 taken), and 17.00 weighted days toward the next
      Jo (away)      0 left (1 earned, 1 taken), and 6.00 weighted days toward the next

    Employee         Eru
    Standing on      2025-11-01
    Post             Port Moresby, since 2025-01-01
    Now in           Port Moresby, grade D (at post)
    Must rotate      2026-07-01 (242 days left)
    May request      B, D (hardship credit 286.50)
    Still repayable  4,840.00
    Home trips       0 left (1 earned, 1 taken), and 40.50 weighted days toward the next
      Jo (away)      0 left (1 earned, 1 taken), and 6.00 weighted days toward the next

    Employee         Fay
    Standing on      2025-11-01
    Post             Port Moresby, since 2025-01-01
    Now in           Port Moresby, grade D (at post)
    Must rotate      2026-07-01 (242 days left)
    May request      A, B, D (hardship credit 304.00)
    Still repayable  0.00
    Home trips       0 left (1 earned, 1 taken), and 68.00 weighted days toward the next

    """
  with_files(steady_policy_json, staff_json([dee, eru, fay]), () => {
    expect run_command("standing p s --on 2025-11-01") == CommandResult { stdout }
  })
}

test "someone who's posted at home can't take a trip" with scenarios {
  events = [
    ordered("2025-01-01", "Port Moresby"),
    ordered("2026-01-01", "Wellington"),
    goes_home("2026-01-01"),
  ]
  stderr = "postings: employee 1, Gus: event 3, on 2026-01-01: the employee is posted at home\n"
  staff = [Employee { name: "Gus", events }]
  with_files(steady_policy_json, staff_json(staff), () => {
    expect run_command("standing p s --on 2026-02-01") == CommandResult { exit_code: 1, stderr }
  })
}

test "a booked trip is checked against what's earned and spent by its own day" with scenarios {
  events = [
    ordered("2025-01-01", "Port Moresby"),
    arrives("2025-01-01", "Kit"),
    goes_home("2025-10-01", "Kit"),
    comes_back("2025-10-11", "Kit"),
    goes_home("2026-07-04", "Kit"),
  ]
  stderr = "postings: employee 1, Ana: event 5, on 2026-07-04: "
    + "the traveller has no trip left, and is 2.00 weighted days short\n"
  command = "{each("standing", "days")} p s --on 2025-06-01"
  staff = [Employee { name: "Ana", dependents: ["Kit"], events }]
  with_files(steady_policy_json, staff_json(staff), () => {
    expect run_command(command) == CommandResult { exit_code: 1, stderr }
  })
}

// Read as having no name, either would spend one of the employee's trips.
test "a trip with a blank name or a misspelled field is refused" with scenarios {
  (field, why) = each(
    (`"name": ""`, `"[0].events[12].name": can't be blank`),
    (`"names": "Sam"`, `"[0].events[12].names": isn't allowed here. Did you mean name?`),
  )
  staff = demo_staff_json.replace(`"home_trip", "name": "Sam"`, `"home_trip", ` + field)
  with_files(demo_policy_json, staff, () => {
    expect run_command("standing p s --on 2026-03-01")
      == CommandResult { exit_code: 1, stderr: "postings: employee 1, Mere Tane: {why}\n" }
  })
}

test "a trip whose name is null is the employee's" {
  written = `{"name":"Ana","events":[{"on":"2026-01-01","type":"home_trip","name":null}]}`
  expect json.decode_strict<Employee>(written).events == [goes_home("2026-01-01")]
}
