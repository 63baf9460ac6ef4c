// These tests run the real main on a simulated machine.
import server/scenarios { CommandResult, run_command, write_file }
import ./samples

const demo_staff: Str = embed "../demo/staff.json"

fn with_demo(scene: fn()) {
  scenarios.run(
    main,
    autostart: false,
    files: [("p", samples.policy_json), ("s", demo_staff)],
    scene,
  )
}

test "the demo's standings" with scenarios {
  stdout = """
    Employee         Mere Tane
    Standing on      2026-03-01
    Post             Jakarta, since 2024-09-01
    Now in           Jakarta, grade C (at post)
    Must rotate      2027-03-01 (365 days left)
    May request      B, C, D (hardship credit 205.00)
    Still repayable  4,600.00
    Home trips       3 earned, and 74.00 weighted days toward the next
      Sam (at post)  2 earned, and 483.25 weighted days toward the next
      Aroha (away)   0 earned, and 322.50 weighted days toward the next

    Employee     Tom Reid
    Standing on  2026-03-01
    Post         none, has left the service
    Fell due     6,000.00 on leaving São Paulo, 2026-01-01
    Home trips   0 earned, and 456.25 weighted days toward the next

    """
  with_demo(() => {
    expect run_command("standing p s --on 2026-03-01") == CommandResult { stdout }
  })
}

test "the demo's days, which another member's arrival doesn't split" with scenarios {
  stdout = """
    Who        From        Through     City     Why      Grade  Days  Weighted
    Mere Tane  2022-02-01  2024-08-31  London   at post  A       943    943.00
    Mere Tane  2024-09-01  2024-12-31  Jakarta  at post  B       122    152.50
      Sam      2022-02-01  2024-08-31  London   at post  A       943    943.00
      Sam      2024-09-01  2024-12-31  Jakarta  at post  B       122    152.50
      Aroha    2024-12-15  2024-12-31  Jakarta  at post  B        17     21.25

    Who       From     Through  City  Why  Grade  Days  Weighted
    Tom Reid  no days

    """
  with_demo(() => {
    expect run_command("days p s --on 2025-01-01") == CommandResult { stdout }
  })
}

test "--json prints a line for each employee" with scenarios {
  with_demo(() => {
    output = run_command("standing p s --on 2026-03-01 --json").stdout
    expect output.lines().size == 2
    expect output.lines()[1]
      == `{"name":"Tom Reid","on":"2026-03-01","service":{"status":"separated"},`
        + `"leave":{"weighted_days":456.25,"trips_earned":0,"toward_next_trip":456.25},`
        + `"dependents":[],"repayments":[{"on":"2026-01-01","post":"São Paulo","amount":6000.00}]}`
  })
}

test "every refused history is named, and nothing is reported" with scenarios {
  stderr = """
    postings: employee 1, Mere Tane: event 3, on 2024-09-01: Oslo isn't among the policy's cities
    postings: employee 2, Tom Reid: event 2, on 2016-01-01: it's dated before the event above it

    """
  with_demo(() => {
    write_file("s", demo_staff.replace("Jakarta", "Oslo").replace("2026-01-01", "2016-01-01"))
    expect run_command("standing p s --on 2026-03-01") == CommandResult { exit_code: 1, stderr }
  })
}

test "a bad file or option" with scenarios {
  with_demo(() => {
    write_file("negative", demo_staff.replace("21000", "-1"))
    write_file("homeless", samples.policy_json.replace(`"home": "Wellington"`, `"home": "Oslo"`))
    expect run_command("standing p negative --on 2026-03-01") == CommandResult {
      exit_code: 1,
      stderr: "postings: staff: \"[0].events[0].cost\": must be at least 0\n",
    }

    expect run_command("standing homeless s --on 2026-03-01") == CommandResult {
      exit_code: 1,
      stderr: "postings: policy: the home city, Oslo, isn't among the cities\n",
    }

    expect run_command("standing p x --on 2026-03-01")
      == CommandResult { exit_code: 2, stderr: "postings: \"x\": no such file or folder\n" }
    expect run_command("standing p s --on 2026-02-30").exit_code == 2
  })
}
