// How an extension moves the rotation date, and when one is refused.
import json
import server/scenarios { CommandResult, run_command }
import ../history { Employee, Event }
import ../main { with_files }
import ../policy { Name }
import ../samples {
  arrives, comes_back, demo_policy_json, duty, evacuated, event, extended, goes_home, ordered,
  requested, staff_json,
}

// Without an extension, rotation is due on 2025-07-01.
fn sent_to_port_moresby(name: Name, later: List<Event>) -> Employee {
  Employee { name, events: [ordered("2024-01-01", "Port Moresby")] + later }
}

fn extended_while_away() -> Employee {
  var away = sent_to_port_moresby("Away", [
    arrives("2024-01-01", "Sam"),
    duty("2024-06-01", "Singapore"),
    extended("2024-06-10", "2025-10-01"),
    event("2024-07-01", :temporary_duty_end),
    goes_home("2025-01-01"),
    extended("2025-01-10", "2026-01-01"),
    comes_back("2025-02-01"),
    evacuated("2025-12-01", "Singapore"),
    extended("2025-12-15", "2026-07-01"),
  ])
  away.dependents = ["Sam"]
  away
}

test "an extension counts from its own morning, even for someone who's overdue" with scenarios {
  staff = [
    sent_to_port_moresby("In time", [extended("2025-05-01", "2026-07-01")]),
    sent_to_port_moresby("Late", [extended("2026-03-01", "2026-03-02")]),
    sent_to_port_moresby("Not yet", [extended("2026-03-02", "2026-07-01")]),
  ]
  stdout = """
    Employee         In time
    Standing on      2026-03-01
    Post             Port Moresby, since 2024-01-01
    Now in           Port Moresby, grade D (at post)
    Must rotate      2026-07-01 (122 days left)
    May request      A, B, C, D (hardship credit 790.00)
    Still repayable  0.00
    Home trips       2 left (2 earned, 0 taken), and 500.00 weighted days toward the next

    Employee         Late
    Standing on      2026-03-01
    Post             Port Moresby, since 2024-01-01
    Now in           Port Moresby, grade D (at post)
    Must rotate      2026-03-02 (1 day left)
    May request      A, B, C, D (hardship credit 790.00)
    Still repayable  0.00
    Home trips       2 left (2 earned, 0 taken), and 500.00 weighted days toward the next

    Employee         Not yet
    Standing on      2026-03-01
    Post             Port Moresby, since 2024-01-01
    Now in           Port Moresby, grade D (at post)
    Must rotate      2025-07-01 (243 days overdue)
    May request      A, B, C, D (hardship credit 790.00)
    Still repayable  0.00
    Home trips       2 left (2 earned, 0 taken), and 500.00 weighted days toward the next

    """
  with_files(demo_policy_json, staff_json(staff), () => {
    expect run_command("standing p s --on 2026-03-01") == CommandResult { stdout }
  })
}

test "the furthest extension counts, and can run out too" with scenarios {
  staff = [
    sent_to_port_moresby("Twice", [
      extended("2025-05-01", "2026-01-01"),
      extended("2025-12-01", "2026-03-01"),
    ]),
    sent_to_port_moresby("Second is shorter", [
      extended("2025-05-01", "2026-07-01"),
      extended("2025-06-01", "2026-01-01"),
    ]),
    sent_to_port_moresby("Ran out", [extended("2025-05-01", "2026-02-01")]),
  ]
  stdout = """
    Employee         Twice
    Standing on      2026-03-01
    Post             Port Moresby, since 2024-01-01
    Now in           Port Moresby, grade D (at post)
    Must rotate      2026-03-01 (today)
    May request      A, B, C, D (hardship credit 790.00)
    Still repayable  0.00
    Home trips       2 left (2 earned, 0 taken), and 500.00 weighted days toward the next

    Employee         Second is shorter
    Standing on      2026-03-01
    Post             Port Moresby, since 2024-01-01
    Now in           Port Moresby, grade D (at post)
    Must rotate      2026-07-01 (122 days left)
    May request      A, B, C, D (hardship credit 790.00)
    Still repayable  0.00
    Home trips       2 left (2 earned, 0 taken), and 500.00 weighted days toward the next

    Employee         Ran out
    Standing on      2026-03-01
    Post             Port Moresby, since 2024-01-01
    Now in           Port Moresby, grade D (at post)
    Must rotate      2026-02-01 (28 days overdue)
    May request      A, B, C, D (hardship credit 790.00)
    Still repayable  0.00
    Home trips       2 left (2 earned, 0 taken), and 500.00 weighted days toward the next

    """
  with_files(demo_policy_json, staff_json(staff), () => {
    expect run_command("standing p s --on 2026-03-01") == CommandResult { stdout }
  })
}

test "an extension shortens no tour, and a regrading cuts no extension short" with scenarios {
  asked = requested("2025-01-01", "São Paulo", 7300)
  sent = ordered("2024-09-01", "Jakarta")
  staff = [
    Employee { name: "Within the limit", events: [asked, extended("2025-06-01", "2026-06-01")] },
    Employee { name: "Past the limit", events: [asked, extended("2025-06-01", "2029-01-01")] },
    Employee { name: "Regraded", events: [sent, extended("2025-01-01", "2027-06-01")] },
  ]
  within = `{"name":"Within the limit","on":"2026-03-01",`
    + `"service":{"status":"serving","post":"São Paulo","since":"2025-01-01",`
    + `"whereabouts":{"city":"São Paulo","grade":"B","reason":"posting"},`
    + `"rotation":{"due":"2028-01-01","days_left":671},"repayable":3060.00,`
    + `"hardship_credit":106.00,"may_request":["B","C","D"]},`
    + `"leave":{"weighted_days":530.00,"trips_earned":0,"trips_taken":0,"trips_left":0,`
    + `"toward_next_trip":530.00},"dependents":[],"repayments":[]}`
  past = `{"name":"Past the limit","on":"2026-03-01",`
    + `"service":{"status":"serving","post":"São Paulo","since":"2025-01-01",`
    + `"whereabouts":{"city":"São Paulo","grade":"B","reason":"posting"},`
    + `"rotation":{"due":"2029-01-01","days_left":1037},"repayable":3060.00,`
    + `"hardship_credit":106.00,"may_request":["B","C","D"]},`
    + `"leave":{"weighted_days":530.00,"trips_earned":0,"trips_taken":0,"trips_left":0,`
    + `"toward_next_trip":530.00},"dependents":[],"repayments":[]}`
  regraded = `{"name":"Regraded","on":"2026-03-01",`
    + `"service":{"status":"serving","post":"Jakarta","since":"2024-09-01",`
    + `"whereabouts":{"city":"Jakarta","grade":"C","reason":"posting"},`
    + `"rotation":{"due":"2027-06-01","days_left":457},"repayable":0.00,`
    + `"hardship_credit":197.25,"may_request":["B","C","D"]},`
    + `"leave":{"weighted_days":743.25,"trips_earned":1,"trips_taken":0,"trips_left":1,`
    + `"toward_next_trip":203.25},"dependents":[],"repayments":[]}`
  with_files(demo_policy_json, staff_json(staff), () => {
    expect run_command("standing p s --on 2026-03-01 --json")
      == CommandResult { stdout: "{within}\n{past}\n{regraded}\n" }
  })
}

test "an extension belongs to the tour that it's listed in, wherever the employee is"
    with scenarios {
  extension = extended("2025-07-01", "2030-01-01")
  posting = ordered("2025-07-01", "Jakarta")
  staff = [
    sent_to_port_moresby("Old tour", [extension, posting]),
    sent_to_port_moresby("New tour", [posting, extension]),
    extended_while_away(),
  ]
  stdout = """
    Employee         Old tour
    Standing on      2026-03-01
    Post             Jakarta, since 2025-07-01
    Now in           Jakarta, grade C (at post)
    Must rotate      2028-01-01 (671 days left)
    May request      A, B, C, D (hardship credit 668.50)
    Still repayable  0.00
    Home trips       2 left (2 earned, 0 taken), and 378.50 weighted days toward the next

    Employee         New tour
    Standing on      2026-03-01
    Post             Jakarta, since 2025-07-01
    Now in           Jakarta, grade C (at post)
    Must rotate      2030-01-01 (1,402 days left)
    May request      A, B, C, D (hardship credit 668.50)
    Still repayable  0.00
    Home trips       2 left (2 earned, 0 taken), and 378.50 weighted days toward the next

    Employee         Away
    Standing on      2026-03-01
    Post             Port Moresby, since 2024-01-01
    Now in           Singapore, grade A (evacuated)
    Must rotate      2026-07-01 (122 days left)
    May request      A, B, C, D (hardship credit 639.00)
    Still repayable  0.00
    Home trips       1 left (2 earned, 1 taken), and 318.00 weighted days toward the next
      Sam (away)     2 left (2 earned, 0 taken), and 320.00 weighted days toward the next

    """
  with_files(demo_policy_json, staff_json(staff), () => {
    expect run_command("standing p s --on 2026-03-01") == CommandResult { stdout }
  })
}

test "an extension moves nobody, and splits no row of days" with scenarios {
  stdout = """
    Who    From        Through     City          Why             Grade  Days  Weighted
    Away   2024-01-01  2024-05-31  Port Moresby  at post         D       152    304.00
    Away   2024-06-01  2024-06-30  Singapore     temporary duty  A        30     30.00
    Away   2024-07-01  2024-12-31  Port Moresby  at post         D       184    368.00
    Away   2025-01-01  2025-01-31  Wellington    home trip       A        31      0.00
    Away   2025-02-01  2025-11-30  Port Moresby  at post         D       303    606.00
    Away   2025-12-01  2026-02-28  Singapore     evacuated       A        90     90.00
      Sam  2024-01-01  2025-11-30  Port Moresby  at post         D       700   1400.00

    """
  with_files(demo_policy_json, staff_json([extended_while_away()]), () => {
    expect run_command("days p s --on 2026-03-01") == CommandResult { stdout }
  })
}

test "a posting at home can't be extended, even during duty abroad" with scenarios {
  events = [
    ordered("2024-01-01", "Wellington"),
    duty("2025-01-01", "London"),
    extended("2025-05-01", "2026-07-01"),
  ]
  stderr = "postings: employee 1, At home: event 3, on 2025-05-01: the employee is posted at home\n"
  staff = [Employee { name: "At home", events }]
  with_files(demo_policy_json, staff_json(staff), () => {
    expect run_command("standing p s --on 2026-03-01") == CommandResult { exit_code: 1, stderr }
  })
}

test "an extension until its own day is refused before that day comes" with scenarios {
  same_day = sent_to_port_moresby("Same day", [extended("2026-07-01", "2026-07-01")])
  stderr = "postings: employee 1, Same day: event 2, on 2026-07-01: "
    + "an extension's until has to be after its own day\n"
  command = "{each("standing", "days")} p s --on 2026-03-01"
  with_files(demo_policy_json, staff_json([same_day]), () => {
    expect run_command(command) == CommandResult { exit_code: 1, stderr }
  })
}

test "an extension's until is required, and comes before the year 9900" with scenarios {
  (field, why) = each(("", "is needed"), (`,"until":"9900-01-01"`, "must be before the year 9900"))
  too_far = sent_to_port_moresby("Too far", [extended("2025-05-01", "2026-07-01")])
  stderr = "postings: employee 1, Too far: \"[0].events[1].until\": {why}\n"
  staff = "[{json.encode(too_far)}]".replace(`,"until":"2026-07-01"`, field)
  with_files(demo_policy_json, staff, () => {
    expect run_command("standing p s --on 2026-03-01") == CommandResult { exit_code: 1, stderr }
  })
}
