// What the two commands print, as text and as JSON.
import server/scenarios { CommandResult, run_command }
import ../history { Employee }
import ../main { with_files }
import ../samples { arrives, demo_policy_json, demo_staff_json, ordered, staff_json }

test "the demo's standings" with scenarios {
  stdout = """
    Employee           Mere Tane
    Standing on        2026-03-01
    Post               Jakarta, since 2024-09-01
    Now in             Jakarta, grade C (at post)
    Must rotate        2027-03-01 (365 days left)
    May request        B, C, D (hardship credit 194.50)
    Still repayable    0.00
    Home trips         2 left (3 earned, 1 taken), and 42.50 weighted days toward the next
      Sam (home trip)  1 left (2 earned, 1 taken), and 442.75 weighted days toward the next
      Aroha (away)     0 left (0 earned, 0 taken), and 322.50 weighted days toward the next

    Employee     Tom Reid
    Standing on  2026-03-01
    Post         none, has left the service
    Fell due     6,000.00 on leaving São Paulo, 2026-01-01
    Home trips   0 left (0 earned, 0 taken), and 456.25 weighted days toward the next

    """
  with_files(demo_policy_json, demo_staff_json, () => {
    expect run_command("standing p s --on 2026-03-01") == CommandResult { stdout }
  })
}

// Here the post isn't where the employee is, and the latest move has no cost written.
test "the standing of an evacuee who has left two posts early" with scenarios {
  staff = """
    [\{ "name": "Ana", "events": [
      \{ "on": "2021-01-01", "type": "posting", "city": "London", "initiator": "employee", "cost": 1000 },
      \{ "on": "2022-01-01", "type": "posting", "city": "Jakarta", "initiator": "employee", "cost": 3000 },
      \{ "on": "2023-01-01", "type": "posting", "city": "Port Moresby", "initiator": "employee" },
      \{ "on": "2023-01-11", "type": "evacuation", "city": "Singapore" }
    ] }]
    """
  stdout = """
    Employee         Ana
    Standing on      2023-01-21
    Post             Port Moresby, since 2023-01-01
    Now in           Singapore, grade A (evacuated)
    Must rotate      2024-07-01 (527 days left)
    May request      B, C, D (hardship credit 101.25)
    Still repayable  0.00
    Fell due         500.00 on leaving London, 2022-01-01
    Fell due         1,500.00 on leaving Jakarta, 2023-01-01
    Home trips       1 left (1 earned, 0 taken), and 311.25 weighted days toward the next

    """
  with_files(demo_policy_json, staff, () => {
    expect run_command("standing p s --on 2023-01-21") == CommandResult { stdout }
  })
}

test "the demo's days, which another member's arrival doesn't split" with scenarios {
  stdout = """
    Who        From        Through     City     Why      Grade  Days  Weighted
    Mere Tane  2022-02-01  2024-08-31  London   at post  A       943    943.00
    Mere Tane  2024-09-01  2024-12-31  Jakarta  at post  B       122    152.50
      Sam      2022-02-01  2024-08-31  London   at post  A       943    943.00
      Sam      2024-09-01  2024-12-31  Jakarta  at post  B       122    152.50
      Aroha    2024-12-15  2024-12-31  Jakarta  at post  B        17     21.25

    Who       From     Through  City  Why  Grade  Days  Weighted
    Tom Reid  no days

    """
  with_files(demo_policy_json, demo_staff_json, () => {
    expect run_command("days p s --on 2025-01-01") == CommandResult { stdout }
  })
}

test "the demo's days away from the post say why" with scenarios {
  with_files(demo_policy_json, demo_staff_json, () => {
    rows = run_command("days p s --on 2026-03-01").stdout.lines()
    expect rows[3]
      == "Mere Tane  2025-03-01  2025-04-14  Port Moresby  temporary duty  D        45     90.00"
    expect rows[6]
      == "Mere Tane  2025-09-10  2025-10-31  Singapore     evacuated       A        52     52.00"
  })
}

test "--json prints a line for each employee" with scenarios {
  serving = `{"name":"Mere Tane","on":"2026-03-01",`
    + `"service":{"status":"serving","post":"Jakarta","since":"2024-09-01",`
    + `"whereabouts":{"city":"Jakarta","grade":"C","reason":"posting"},`
    + `"rotation":{"due":"2027-03-01","days_left":365},"repayable":0.00,`
    + `"hardship_credit":194.50,"may_request":["B","C","D"]},`
    + `"leave":{"weighted_days":1662.50,"trips_earned":3,"trips_taken":1,"trips_left":2,`
    + `"toward_next_trip":42.50},`
    + `"dependents":[{"name":"Sam","is_at_post":false,"is_on_home_trip":true,`
    + `"leave":{"weighted_days":1522.75,"trips_earned":2,"trips_taken":1,"trips_left":1,`
    + `"toward_next_trip":442.75}},`
    + `{"name":"Aroha","is_at_post":false,"is_on_home_trip":false,`
    + `"leave":{"weighted_days":322.50,"trips_earned":0,"trips_taken":0,"trips_left":0,`
    + `"toward_next_trip":322.50}}],`
    + `"repayments":[]}`
  separated = `{"name":"Tom Reid","on":"2026-03-01","service":{"status":"separated"},`
    + `"leave":{"weighted_days":456.25,"trips_earned":0,"trips_taken":0,"trips_left":0,`
    + `"toward_next_trip":456.25},`
    + `"dependents":[],"repayments":[{"on":"2026-01-01","post":"São Paulo","amount":6000.00}]}`
  with_files(demo_policy_json, demo_staff_json, () => {
    expect run_command("standing p s --on 2026-03-01 --json")
      == CommandResult { stdout: "{serving}\n{separated}\n" }
  })
}

test "the JSON before a first posting, and at home" with scenarios {
  (on, service) = each(
    ("2024-12-31", `{"status":"not_yet_posted"}`),
    (
      "2025-01-01",
      `{"status":"serving","post":"Wellington","since":"2025-01-01",`
        + `"whereabouts":{"city":"Wellington","grade":"A","reason":"posting"},`
        + `"repayable":12000.00,"hardship_credit":0.00,"may_request":["C","D"]}`,
    ),
  )
  staff = demo_staff_json.replace("São Paulo", "Wellington")
  with_files(demo_policy_json, staff, () => {
    expect run_command("standing p s --on {on} --json").stdout.lines()[1]
      == `{"name":"Tom Reid","on":"`
        + on
        + `","service":`
        + service
        + `,"leave":{"weighted_days":0.00,"trips_earned":0,"trips_taken":0,"trips_left":0,`
        + `"toward_next_trip":0.00},`
        + `"dependents":[],"repayments":[]}`
  })
}

test "the JSON of days" with scenarios {
  staff = """
    [\{ "name": "Ana", "dependents": ["Ben", "Cleo"], "events": [
      \{ "on": "2025-01-01", "type": "posting", "city": "Jakarta", "initiator": "employer" },
      \{ "on": "2025-01-02", "type": "arrival", "name": "Ben" },
      \{ "on": "2025-01-03", "type": "temporary_duty", "city": "Port Moresby" },
      \{ "on": "2025-01-06", "type": "temporary_duty_end" },
      \{ "on": "2025-01-06", "type": "evacuation", "city": "Wellington" }
    ] }, \{ "name": "Dev", "events": [] }]
    """
  ana = `{"name":"Ana","stays":[`
    + `{"first":"2025-01-01","last":"2025-01-02","days":2,`
    + `"city":"Jakarta","reason":"posting","grade":"B","weighted_days":2.50},`
    + `{"first":"2025-01-03","last":"2025-01-05","days":3,`
    + `"city":"Port Moresby","reason":"temporary_duty","grade":"D","weighted_days":6.00},`
    + `{"first":"2025-01-06","last":"2025-01-06","days":1,`
    + `"city":"Wellington","reason":"evacuation","grade":"A","weighted_days":0.00}],`
    + `"dependents":[{"name":"Ben","stays":[`
    + `{"first":"2025-01-02","last":"2025-01-05","days":4,`
    + `"city":"Jakarta","reason":"posting","grade":"B","weighted_days":5.00}]},`
    + `{"name":"Cleo","stays":[]}]}`
  dev = `{"name":"Dev","stays":[],"dependents":[]}`
  with_files(demo_policy_json, staff, () => {
    expect run_command("days p s --on 2025-01-07 --json")
      == CommandResult { stdout: "{ana}\n{dev}\n" }
  })
}

test "the JSON of days is cut at a regrading, and has no day for someone posted that morning"
    with scenarios {
  staff = [
    Employee {
      name: "Ana",
      dependents: ["Sam", "Kit"],
      events: [
        ordered("2025-06-21", "Jakarta"),
        arrives("2025-06-26", "Sam"),
        ordered("2025-07-11", "Wellington"),
      ],
    },
    Employee { name: "Ben", events: [ordered("2025-07-21", "London")] },
  ]
  ana = `{"name":"Ana","stays":[`
    + `{"first":"2025-06-21","last":"2025-06-30","days":10,`
    + `"city":"Jakarta","reason":"posting","grade":"B","weighted_days":12.50},`
    + `{"first":"2025-07-01","last":"2025-07-10","days":10,`
    + `"city":"Jakarta","reason":"posting","grade":"C","weighted_days":15.00},`
    + `{"first":"2025-07-11","last":"2025-07-20","days":10,`
    + `"city":"Wellington","reason":"posting","grade":"A","weighted_days":0.00}],`
    + `"dependents":[{"name":"Sam","stays":[`
    + `{"first":"2025-06-26","last":"2025-06-30","days":5,`
    + `"city":"Jakarta","reason":"posting","grade":"B","weighted_days":6.25},`
    + `{"first":"2025-07-01","last":"2025-07-10","days":10,`
    + `"city":"Jakarta","reason":"posting","grade":"C","weighted_days":15.00}]},`
    + `{"name":"Kit","stays":[]}]}`
  ben = `{"name":"Ben","stays":[],"dependents":[]}`
  with_files(demo_policy_json, staff_json(staff), () => {
    expect run_command("days p s --on 2025-07-21 --json")
      == CommandResult { stdout: "{ana}\n{ben}\n" }
  })
}
