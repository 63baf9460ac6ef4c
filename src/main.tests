// These tests run the real main on a simulated machine.
import server/scenarios { CommandResult, run_command, write_file }
import ./history { Event }
import ./policy { Name }
import ./samples {
  arrives, comes_back, demo_policy_json, demo_staff_json, departs, duty, evacuated, event, extended,
  goes_home, ordered, requested, resigns, staff_json, steady_policy_json,
}
import ./staff { Staff }

// Runs `scene` on a machine that has the policy in the file p, and the staff in s.
pub fn with_files(policy_file: Str, staff_file: Str, scene: fn()) {
  scenarios.run(main, autostart: false, files: [("p", policy_file), ("s", staff_file)], scene)
}

// What another program gets from the library for a staff file: everyone's standing as a line of
// JSON, or else the reasons for refusing it.
pub fn ask_library(contents: Str, on: Text) -> CommandResult {
  terms = samples.demo_policy()
  everyone = Staff.from_json(terms, contents) catch problem {
    stderr = problem.reasons().map(reason => "postings: {reason}\n").join("")
    return CommandResult { exit_code: 1, stderr }
  }

  standings = everyone.employees.map(employee => Standing(terms, employee, samples.date(on)))
  CommandResult { stdout: standings.map(found => json.encode(found) + "\n").join("") }
}

fn travelling_family() -> Employee {
  Employee {
    name: "Ana",
    dependents: ["Sam", "Kit"],
    events: [
      requested("2025-01-01", "Port Moresby", 10920),
      arrives("2025-01-01", "Sam"),
      arrives("2025-01-02", "Kit"),
      goes_home("2025-09-28"),
      goes_home("2025-09-28", "Sam"),
      comes_back("2025-10-18"),
      comes_back("2025-10-28", "Sam"),
      goes_home("2025-12-20", "Kit"),
    ],
  }
}

test "each person spends their own trips, and one that's only booked isn't taken" with scenarios {
  stdout = """
    Employee           Ana
    Standing on        2025-10-20
    Post               Port Moresby, since 2025-01-01
    Now in             Port Moresby, grade D (at post)
    Must rotate        2026-07-01 (254 days left)
    May request        B, D (hardship credit 272.00)
    Still repayable    5,080.00
    Home trips         0 left (1 earned, 1 taken), and 4.00 weighted days toward the next
      Sam (home trip)  0 left (1 earned, 1 taken), and 0.00 weighted days toward the next
      Kit (at post)    1 left (1 earned, 0 taken), and 42.00 weighted days toward the next

    """
  with_files(steady_policy_json, staff_json([travelling_family()]), () => {
    expect run_command("standing p s --on 2025-10-20") == CommandResult { stdout }
  })
}

test "a trip is a row at home for the employee, and no row for a dependent" with scenarios {
  stdout = """
    Who    From        Through     City          Why        Grade  Days  Weighted
    Ana    2025-01-01  2025-09-27  Port Moresby  at post    D       270    540.00
    Ana    2025-09-28  2025-10-17  Wellington    home trip  A        20      0.00
    Ana    2025-10-18  2025-11-30  Port Moresby  at post    D        44     88.00
      Sam  2025-01-01  2025-09-27  Port Moresby  at post    D       270    540.00
      Sam  2025-10-28  2025-11-30  Port Moresby  at post    D        34     68.00
      Kit  2025-01-02  2025-11-30  Port Moresby  at post    D       333    666.00

    """
  with_files(steady_policy_json, staff_json([travelling_family()]), () => {
    expect run_command("days p s --on 2025-12-01") == CommandResult { stdout }
  })
}

test "the JSON on the first morning of a trip" with scenarios {
  stdout = `{"name":"Ana","on":"2025-09-28",`
    + `"service":{"status":"serving","post":"Port Moresby","since":"2025-01-01",`
    + `"whereabouts":{"city":"Wellington","grade":"A","reason":"home_trip"},`
    + `"rotation":{"due":"2026-07-01","days_left":276},"repayable":5520.00,`
    + `"hardship_credit":270.00,"may_request":["B","D"]},`
    + `"leave":{"weighted_days":540.00,"trips_earned":1,"trips_taken":1,"trips_left":0,`
    + `"toward_next_trip":0.00},`
    + `"dependents":[{"name":"Sam","is_at_post":false,"is_on_home_trip":true,`
    + `"leave":{"weighted_days":540.00,"trips_earned":1,"trips_taken":1,"trips_left":0,`
    + `"toward_next_trip":0.00}},`
    + `{"name":"Kit","is_at_post":true,"is_on_home_trip":false,`
    + `"leave":{"weighted_days":538.00,"trips_earned":0,"trips_taken":0,"trips_left":0,`
    + `"toward_next_trip":538.00}}],`
    + `"repayments":[]}`
    + "\n"
  with_files(steady_policy_json, staff_json([travelling_family()]), () => {
    expect run_command("standing p s --on 2025-09-28 --json") == CommandResult { stdout }
  })
}

fn went_home_with_jo(name: Name, later: List<Event>) -> Employee {
  earlier: List<Event> = [
    requested("2025-01-01", "Port Moresby", 10920),
    arrives("2025-01-01", "Jo"),
    goes_home("2025-10-01"),
    goes_home("2025-10-01", "Jo"),
  ]
  Employee { name, dependents: ["Jo"], events: earlier + later }
}

test "an evacuation ends a dependent's trip, and waits for the employee's" with scenarios {
  evacuation = evacuated("2025-10-10", "Jakarta")
  ben = went_home_with_jo("Ben", [evacuation])
  cal = went_home_with_jo("Cal", [evacuation, comes_back("2025-10-21")])
  stdout = """
    Employee         Ben
    Standing on      2025-11-01
    Post             Port Moresby, since 2025-01-01
    Now in           Wellington, grade A (home trip)
    Must rotate      2026-07-01 (242 days left)
    May request      B, D (hardship credit 273.00)
    Still repayable  0.00
    Home trips       0 left (1 earned, 1 taken), and 6.00 weighted days toward the next
      Jo (away)      0 left (1 earned, 1 taken), and 6.00 weighted days toward the next

    Employee         Cal
    Standing on      2025-11-01
    Post             Port Moresby, since 2025-01-01
    Now in           Jakarta, grade B (evacuated)
    Must rotate      2026-07-01 (242 days left)
    May request      B, D (hardship credit 275.75)
    Still repayable  0.00
    Home trips       0 left (1 earned, 1 taken), and 19.75 weighted days toward the next
      Jo (away)      0 left (1 earned, 1 taken), and 6.00 weighted days toward the next

    """
  with_files(steady_policy_json, staff_json([ben, cal]), () => {
    expect run_command("standing p s --on 2025-11-01") == CommandResult { stdout }
  })
}

test "a trip that an evacuation ended can't be ended again" with scenarios {
  ben = went_home_with_jo("Ben", [
    evacuated("2025-10-10", "Jakarta"),
    event("2025-10-15", :evacuation_end),
    comes_back("2025-10-21"),
    comes_back("2025-10-21", "Jo"),
  ])
  stderr = "postings: employee 1, Ben: event 8, on 2025-10-21: the traveller isn't on a home trip\n"
  with_files(steady_policy_json, staff_json([ben]), () => {
    expect run_command("standing p s --on 2025-11-01") == CommandResult { exit_code: 1, stderr }
  })
}

test "a trip stays spent, whatever ends it and however soon" with scenarios {
  dee = went_home_with_jo("Dee", [requested("2025-10-21", "London")])
  eru = went_home_with_jo("Eru", [
    duty("2025-10-11", "Jakarta"),
    departs("2025-10-15", "Jo"),
    event("2025-10-21", :temporary_duty_end),
  ])
  fay = Employee {
    name: "Fay",
    events: [
      ordered("2025-01-01", "Port Moresby"),
      goes_home("2025-10-01"),
      comes_back("2025-10-01"),
    ],
  }

  stdout = """
    Employee         Dee
    Standing on      2025-11-01
    Post             London, since 2025-10-21
    Now in           London, grade A (at post)
    Must rotate      2029-10-21 (1,450 days left)
    May request      B, D (hardship credit 273.00)
    Still repayable  0.00
    Fell due         5,060.00 on leaving Port Moresby, 2025-10-21
    Home trips       0 left (1 earned, 1 taken), and 17.00 weighted days toward the next
      Jo (away)      0 left (1 earned, 1 taken), and 6.00 weighted days toward the next

    Employee         Eru
    Standing on      2025-11-01
    Post             Port Moresby, since 2025-01-01
    Now in           Port Moresby, grade D (at post)
    Must rotate      2026-07-01 (242 days left)
    May request      B, D (hardship credit 286.50)
    Still repayable  4,840.00
    Home trips       0 left (1 earned, 1 taken), and 40.50 weighted days toward the next
      Jo (away)      0 left (1 earned, 1 taken), and 6.00 weighted days toward the next

    Employee         Fay
    Standing on      2025-11-01
    Post             Port Moresby, since 2025-01-01
    Now in           Port Moresby, grade D (at post)
    Must rotate      2026-07-01 (242 days left)
    May request      A, B, D (hardship credit 304.00)
    Still repayable  0.00
    Home trips       0 left (1 earned, 1 taken), and 68.00 weighted days toward the next

    """
  with_files(steady_policy_json, staff_json([dee, eru, fay]), () => {
    expect run_command("standing p s --on 2025-11-01") == CommandResult { stdout }
  })
}

test "someone who's posted at home can't take a trip" with scenarios {
  events = [
    ordered("2025-01-01", "Port Moresby"),
    ordered("2026-01-01", "Wellington"),
    goes_home("2026-01-01"),
  ]
  stderr = "postings: employee 1, Gus: event 3, on 2026-01-01: the employee is posted at home\n"
  staff = [Employee { name: "Gus", events }]
  with_files(steady_policy_json, staff_json(staff), () => {
    expect run_command("standing p s --on 2026-02-01") == CommandResult { exit_code: 1, stderr }
  })
}

test "a booked trip is checked against what's earned and spent by its own day" with scenarios {
  events = [
    ordered("2025-01-01", "Port Moresby"),
    arrives("2025-01-01", "Kit"),
    goes_home("2025-10-01", "Kit"),
    comes_back("2025-10-11", "Kit"),
    goes_home("2026-07-04", "Kit"),
  ]
  stderr = "postings: employee 1, Ana: event 5, on 2026-07-04: "
    + "the traveller has no trip left, and is 2.00 weighted days short\n"
  command = "{each("standing", "days")} p s --on 2025-06-01"
  staff = [Employee { name: "Ana", dependents: ["Kit"], events }]
  with_files(steady_policy_json, staff_json(staff), () => {
    expect run_command(command) == CommandResult { exit_code: 1, stderr }
  })
}

// Read as having no name, either would spend one of the employee's trips.
test "a trip with a blank name or a misspelled field is refused" with scenarios {
  (field, why) = each(
    (`"name": ""`, `"[0].events[12].name": can't be blank`),
    (`"names": "Sam"`, `"[0].events[12].names": isn't allowed here. Did you mean name?`),
  )
  staff = demo_staff_json.replace(`"home_trip", "name": "Sam"`, `"home_trip", ` + field)
  with_files(demo_policy_json, staff, () => {
    expect run_command("standing p s --on 2026-03-01")
      == CommandResult { exit_code: 1, stderr: "postings: employee 1, Mere Tane: {why}\n" }
  })
}

test "a trip whose name is null is the employee's" {
  written = `{"name":"Ana","events":[{"on":"2026-01-01","type":"home_trip","name":null}]}`
  expect json.decode_strict<Employee>(written).events == [goes_home("2026-01-01")]
}

// Without an extension, rotation is due on 2025-07-01.
fn sent_to_port_moresby(name: Name, later: List<Event>) -> Employee {
  Employee { name, events: [ordered("2024-01-01", "Port Moresby")] + later }
}

fn extended_while_away() -> Employee {
  var away = sent_to_port_moresby("Away", [
    arrives("2024-01-01", "Sam"),
    duty("2024-06-01", "Singapore"),
    extended("2024-06-10", "2025-10-01"),
    event("2024-07-01", :temporary_duty_end),
    goes_home("2025-01-01"),
    extended("2025-01-10", "2026-01-01"),
    comes_back("2025-02-01"),
    evacuated("2025-12-01", "Singapore"),
    extended("2025-12-15", "2026-07-01"),
  ])
  away.dependents = ["Sam"]
  away
}

test "an extension moves nobody, and splits no row of days" with scenarios {
  stdout = """
    Who    From        Through     City          Why             Grade  Days  Weighted
    Away   2024-01-01  2024-05-31  Port Moresby  at post         D       152    304.00
    Away   2024-06-01  2024-06-30  Singapore     temporary duty  A        30     30.00
    Away   2024-07-01  2024-12-31  Port Moresby  at post         D       184    368.00
    Away   2025-01-01  2025-01-31  Wellington    home trip       A        31      0.00
    Away   2025-02-01  2025-11-30  Port Moresby  at post         D       303    606.00
    Away   2025-12-01  2026-02-28  Singapore     evacuated       A        90     90.00
      Sam  2024-01-01  2025-11-30  Port Moresby  at post         D       700   1400.00

    """
  with_files(demo_policy_json, staff_json([extended_while_away()]), () => {
    expect run_command("days p s --on 2026-03-01") == CommandResult { stdout }
  })
}

test "a posting at home can't be extended, even during duty abroad" with scenarios {
  events = [
    ordered("2024-01-01", "Wellington"),
    duty("2025-01-01", "London"),
    extended("2025-05-01", "2026-07-01"),
  ]
  stderr = "postings: employee 1, At home: event 3, on 2025-05-01: the employee is posted at home\n"
  staff = [Employee { name: "At home", events }]
  with_files(demo_policy_json, staff_json(staff), () => {
    expect run_command("standing p s --on 2026-03-01") == CommandResult { exit_code: 1, stderr }
  })
}

test "an extension until its own day is refused before that day comes" with scenarios {
  same_day = sent_to_port_moresby("Same day", [extended("2026-07-01", "2026-07-01")])
  stderr = "postings: employee 1, Same day: event 2, on 2026-07-01: "
    + "an extension's until has to be after its own day\n"
  command = "{each("standing", "days")} p s --on 2026-03-01"
  with_files(demo_policy_json, staff_json([same_day]), () => {
    expect run_command(command) == CommandResult { exit_code: 1, stderr }
  })
}

test "an extension's until is required, and comes before the year 9900" with scenarios {
  (field, why) = each(("", "is needed"), (`,"until":"9900-01-01"`, "must be before the year 9900"))
  too_far = sent_to_port_moresby("Too far", [extended("2025-05-01", "2026-07-01")])
  stderr = "postings: employee 1, Too far: \"[0].events[1].until\": {why}\n"
  staff = "[{json.encode(too_far)}]".replace(`,"until":"2026-07-01"`, field)
  with_files(demo_policy_json, staff, () => {
    expect run_command("standing p s --on 2026-03-01") == CommandResult { exit_code: 1, stderr }
  })
}

test "an extension counts from its own morning, even for someone who's overdue" with scenarios {
  staff = [
    sent_to_port_moresby("In time", [extended("2025-05-01", "2026-07-01")]),
    sent_to_port_moresby("Late", [extended("2026-03-01", "2026-03-02")]),
    sent_to_port_moresby("Not yet", [extended("2026-03-02", "2026-07-01")]),
  ]
  stdout = """
    Employee         In time
    Standing on      2026-03-01
    Post             Port Moresby, since 2024-01-01
    Now in           Port Moresby, grade D (at post)
    Must rotate      2026-07-01 (122 days left)
    May request      A, B, C, D (hardship credit 790.00)
    Still repayable  0.00
    Home trips       2 left (2 earned, 0 taken), and 500.00 weighted days toward the next

    Employee         Late
    Standing on      2026-03-01
    Post             Port Moresby, since 2024-01-01
    Now in           Port Moresby, grade D (at post)
    Must rotate      2026-03-02 (1 day left)
    May request      A, B, C, D (hardship credit 790.00)
    Still repayable  0.00
    Home trips       2 left (2 earned, 0 taken), and 500.00 weighted days toward the next

    Employee         Not yet
    Standing on      2026-03-01
    Post             Port Moresby, since 2024-01-01
    Now in           Port Moresby, grade D (at post)
    Must rotate      2025-07-01 (243 days overdue)
    May request      A, B, C, D (hardship credit 790.00)
    Still repayable  0.00
    Home trips       2 left (2 earned, 0 taken), and 500.00 weighted days toward the next

    """
  with_files(demo_policy_json, staff_json(staff), () => {
    expect run_command("standing p s --on 2026-03-01") == CommandResult { stdout }
  })
}

test "the furthest extension counts, and can run out too" with scenarios {
  staff = [
    sent_to_port_moresby("Twice", [
      extended("2025-05-01", "2026-01-01"),
      extended("2025-12-01", "2026-03-01"),
    ]),
    sent_to_port_moresby("Second is shorter", [
      extended("2025-05-01", "2026-07-01"),
      extended("2025-06-01", "2026-01-01"),
    ]),
    sent_to_port_moresby("Ran out", [extended("2025-05-01", "2026-02-01")]),
  ]
  stdout = """
    Employee         Twice
    Standing on      2026-03-01
    Post             Port Moresby, since 2024-01-01
    Now in           Port Moresby, grade D (at post)
    Must rotate      2026-03-01 (today)
    May request      A, B, C, D (hardship credit 790.00)
    Still repayable  0.00
    Home trips       2 left (2 earned, 0 taken), and 500.00 weighted days toward the next

    Employee         Second is shorter
    Standing on      2026-03-01
    Post             Port Moresby, since 2024-01-01
    Now in           Port Moresby, grade D (at post)
    Must rotate      2026-07-01 (122 days left)
    May request      A, B, C, D (hardship credit 790.00)
    Still repayable  0.00
    Home trips       2 left (2 earned, 0 taken), and 500.00 weighted days toward the next

    Employee         Ran out
    Standing on      2026-03-01
    Post             Port Moresby, since 2024-01-01
    Now in           Port Moresby, grade D (at post)
    Must rotate      2026-02-01 (28 days overdue)
    May request      A, B, C, D (hardship credit 790.00)
    Still repayable  0.00
    Home trips       2 left (2 earned, 0 taken), and 500.00 weighted days toward the next

    """
  with_files(demo_policy_json, staff_json(staff), () => {
    expect run_command("standing p s --on 2026-03-01") == CommandResult { stdout }
  })
}

test "an extension shortens no tour, and a regrading cuts no extension short" with scenarios {
  asked = requested("2025-01-01", "São Paulo", 7300)
  sent = ordered("2024-09-01", "Jakarta")
  staff = [
    Employee { name: "Within the limit", events: [asked, extended("2025-06-01", "2026-06-01")] },
    Employee { name: "Past the limit", events: [asked, extended("2025-06-01", "2029-01-01")] },
    Employee { name: "Regraded", events: [sent, extended("2025-01-01", "2027-06-01")] },
  ]
  within = `{"name":"Within the limit","on":"2026-03-01",`
    + `"service":{"status":"serving","post":"São Paulo","since":"2025-01-01",`
    + `"whereabouts":{"city":"São Paulo","grade":"B","reason":"posting"},`
    + `"rotation":{"due":"2028-01-01","days_left":671},"repayable":3060.00,`
    + `"hardship_credit":106.00,"may_request":["B","C","D"]},`
    + `"leave":{"weighted_days":530.00,"trips_earned":0,"trips_taken":0,"trips_left":0,`
    + `"toward_next_trip":530.00},"dependents":[],"repayments":[]}`
  past = `{"name":"Past the limit","on":"2026-03-01",`
    + `"service":{"status":"serving","post":"São Paulo","since":"2025-01-01",`
    + `"whereabouts":{"city":"São Paulo","grade":"B","reason":"posting"},`
    + `"rotation":{"due":"2029-01-01","days_left":1037},"repayable":3060.00,`
    + `"hardship_credit":106.00,"may_request":["B","C","D"]},`
    + `"leave":{"weighted_days":530.00,"trips_earned":0,"trips_taken":0,"trips_left":0,`
    + `"toward_next_trip":530.00},"dependents":[],"repayments":[]}`
  regraded = `{"name":"Regraded","on":"2026-03-01",`
    + `"service":{"status":"serving","post":"Jakarta","since":"2024-09-01",`
    + `"whereabouts":{"city":"Jakarta","grade":"C","reason":"posting"},`
    + `"rotation":{"due":"2027-06-01","days_left":457},"repayable":0.00,`
    + `"hardship_credit":197.25,"may_request":["B","C","D"]},`
    + `"leave":{"weighted_days":743.25,"trips_earned":1,"trips_taken":0,"trips_left":1,`
    + `"toward_next_trip":203.25},"dependents":[],"repayments":[]}`
  with_files(demo_policy_json, staff_json(staff), () => {
    expect run_command("standing p s --on 2026-03-01 --json")
      == CommandResult { stdout: "{within}\n{past}\n{regraded}\n" }
  })
}

test "an extension belongs to the tour that it's listed in, wherever the employee is"
    with scenarios {
  extension = extended("2025-07-01", "2030-01-01")
  posting = ordered("2025-07-01", "Jakarta")
  staff = [
    sent_to_port_moresby("Old tour", [extension, posting]),
    sent_to_port_moresby("New tour", [posting, extension]),
    extended_while_away(),
  ]
  stdout = """
    Employee         Old tour
    Standing on      2026-03-01
    Post             Jakarta, since 2025-07-01
    Now in           Jakarta, grade C (at post)
    Must rotate      2028-01-01 (671 days left)
    May request      A, B, C, D (hardship credit 668.50)
    Still repayable  0.00
    Home trips       2 left (2 earned, 0 taken), and 378.50 weighted days toward the next

    Employee         New tour
    Standing on      2026-03-01
    Post             Jakarta, since 2025-07-01
    Now in           Jakarta, grade C (at post)
    Must rotate      2030-01-01 (1,402 days left)
    May request      A, B, C, D (hardship credit 668.50)
    Still repayable  0.00
    Home trips       2 left (2 earned, 0 taken), and 378.50 weighted days toward the next

    Employee         Away
    Standing on      2026-03-01
    Post             Port Moresby, since 2024-01-01
    Now in           Singapore, grade A (evacuated)
    Must rotate      2026-07-01 (122 days left)
    May request      A, B, C, D (hardship credit 639.00)
    Still repayable  0.00
    Home trips       1 left (2 earned, 1 taken), and 318.00 weighted days toward the next
      Sam (away)     2 left (2 earned, 0 taken), and 320.00 weighted days toward the next

    """
  with_files(demo_policy_json, staff_json(staff), () => {
    expect run_command("standing p s --on 2026-03-01") == CommandResult { stdout }
  })
}

test "a record that's pasted twice is refused" with scenarios {
  [mere, tom] = json.decode_strict<List<Employee>>(demo_staff_json) else panic("the demo has two")
  stderr = "postings: employee 3, Tom Reid: overlaps employee 1, "
    + "whose record has the same name and shares a day of service\n"
  with_files(demo_policy_json, staff_json([tom, mere, tom]), () => {
    expect run_command("standing p s --on 2026-03-01") == CommandResult { exit_code: 1, stderr }
  })
}

fn served_2025() -> Employee {
  Employee { name: "Ana", events: [ordered("2025-01-01", "Port Moresby"), resigns("2026-01-01")] }
}

test "a misdated rehire is refused before its day comes" with scenarios {
  rehired = Employee { name: "Ana", events: [ordered("2025-06-01", "London")] }
  stderr = "postings: employee 2, Ana: overlaps employee 1, "
    + "whose record has the same name and shares a day of service\n"
  with_files(demo_policy_json, staff_json([rehired, served_2025()]), () => {
    expect run_command("days p s --on 2025-03-01") == CommandResult { exit_code: 1, stderr }
  })
}

test "a rehire on the day of leaving, and other near misses, are accepted" with scenarios {
  staff = [
    served_2025(),
    Employee { name: "Ana", events: [ordered("2026-01-01", "London")] },
    Employee { name: "Ana", events: [] },
    Employee {
      name: "Eru",
      dependents: ["Sam"],
      events: [
        ordered("2024-12-31", "London"),
        arrives("2024-12-31", "Sam"),
        ordered("2025-01-01", "Port Moresby"),
        arrives("2025-01-01", "Sam"),
      ],
    },
    Employee {
      name: "Tom",
      events: [requested("2025-01-01", "London", 9000), resigns("2025-01-01")],
    },
  ]
  stdout = """
    Employee     Ana
    Standing on  2026-03-01
    Post         none, has left the service
    Home trips   1 left (1 earned, 0 taken), and 190.00 weighted days toward the next

    Employee         Ana
    Standing on      2026-03-01
    Post             London, since 2026-01-01
    Now in           London, grade A (at post)
    Must rotate      2030-01-01 (1,402 days left)
    May request      C, D (hardship credit 0.00)
    Still repayable  0.00
    Home trips       0 left (0 earned, 0 taken), and 59.00 weighted days toward the next

    Employee     Ana
    Standing on  2026-03-01
    Post         none yet
    Home trips   0 left (0 earned, 0 taken), and 0.00 weighted days toward the next

    Employee         Eru
    Standing on      2026-03-01
    Post             Port Moresby, since 2025-01-01
    Now in           Port Moresby, grade D (at post)
    Must rotate      2026-07-01 (122 days left)
    May request      A, B, C, D (hardship credit 424.00)
    Still repayable  0.00
    Home trips       1 left (1 earned, 0 taken), and 309.00 weighted days toward the next
      Sam (at post)  1 left (1 earned, 0 taken), and 309.00 weighted days toward the next

    Employee     Tom
    Standing on  2026-03-01
    Post         none, has left the service
    Fell due     9,000.00 on leaving London, 2025-01-01
    Home trips   0 left (0 earned, 0 taken), and 0.00 weighted days toward the next

    """
  with_files(demo_policy_json, staff_json(staff), () => {
    expect run_command("standing p s --on 2026-03-01") == CommandResult { stdout }
  })
}

type Offset = Int where 0 <= it <= 12

// One record, whose dates count from the start of 2025. With no length, it never ends.
data Spell { is_namesake: Bool, start: Offset, length: Offset?, has_own_fault: Bool }

// Names have to match exactly, so these are two people.
fn Spell.name(self) -> Name {
  if @is_namesake { "ana" } else { "Ana" }
}

fn Spell.has(self, day: Int) -> Bool { @start <= day < @start + (@length else 99) }

fn Spell.employee(self) -> Employee {
  var events: List<Event> = [ordered("2025-01-{(1 + @start).zero_pad(2)}", "London")]
  if @length is some(days) {
    events.push(resigns("2025-01-{(1 + @start + days).zero_pad(2)}"))
  }

  Employee { name: @name(), dependents: if @has_own_fault { ["Jo", "Jo"] } else { [] }, events }
}

// The reasons that the last of these records may be refused for. There are none if it's sound.
fn fair_reasons(spells: [Spell]) -> List<Text> {
  own = spells[spells.size - 1]
  if own.has_own_fault { return ["Jo is listed twice as a dependent"] }
  var reasons = List<Text>()
  for at, above in spells[..spells.size - 1] {
    if above.has_own_fault or above.name() != own.name() { continue }
    for day in 0..25 {
      if above.has(day) and own.has(day) {
        reasons.push_unique(
          "overlaps employee {at + 1}, whose record has the same name and shares a day of service"
        )
      }
    }
  }

  reasons
}

fn check_overlaps(spells: [Spell]) {
  employees = spells.map(spell => spell.employee())
  with_files(demo_policy_json, staff_json(employees), () => {
    outcome = run_command("standing p s --on 2025-01-06 --json")
    expect ask_library(json.encode(employees), "2025-01-06") == outcome

    var lines = outcome.stderr.lines().reversed()
    expect outcome.exit_code == if lines.is_empty() { 0 } else { 1 }
    expect outcome.stdout.lines().size == if lines.is_empty() { spells.size } else { 0 }

    for at, spell in spells {
      reasons = fair_reasons(spells[..at + 1])
      if reasons.is_empty() { continue }
      line = lines.pop() else "accepted"
      expect reasons.any(why => line == "postings: employee {at + 1}, {spell.name()}: {why}")
    }

    expect lines.is_empty()
  })
}

test "just the records that share a day with a sound one above are refused" (spells: List<Spell>)
    with scenarios {
  check_overlaps(spells)
}

// Among these, the third may share a day only with a second that's refused itself.
test "the same holds of every three records in a few days" with scenarios {
  spans: List<(Offset, Offset?)> = [
    (0, 1),
    (0, 2),
    (0, 4),
    (1, 0),
    (1, 1),
    (1, 2),
    (2, none),
    (3, 1),
  ]
  check_overlaps([each(spans), each(spans), each(spans)].map(((start, length)) => Spell {
    is_namesake: false,
    start,
    length,
    has_own_fault: false,
  }))
}
