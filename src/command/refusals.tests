// How the command refuses a policy, a staff file or a record, and which ones it names.
import server/scenarios { CommandResult, run_command, write_file }
import ../main { ask_library, with_files }
import ../samples { demo_policy_json, demo_staff_json, policy_json_with }

test "every refused history is named, and nothing is reported" with scenarios {
  stderr = """
    postings: employee 1, Mere Tane: event 3, on 2024-09-01: Oslo isn't among the policy's cities
    postings: employee 2, Tom Reid: event 2, on 2016-01-01: it's dated before the event above it

    """
  staff = demo_staff_json.replace("Jakarta", "Oslo").replace("2026-01-01", "2016-01-01")
  with_files(demo_policy_json, staff, () => {
    expect run_command("standing p s --on 2026-03-01") == CommandResult { exit_code: 1, stderr }
  })
}

test "a bad field in one history doesn't hide a fault in another" with scenarios {
  stderr = """
    postings: employee 1, Mere Tane: event 3, on 2024-09-01: Oslo isn't among the policy's cities
    postings: employee 2, Tom Reid: "[1].events[0].cost": must be at least 0

    """
  staff = demo_staff_json.replace("Jakarta", "Oslo").replace("12000", "-1")
  with_files(demo_policy_json, staff, () => {
    expect run_command("standing p s --on 2026-03-01") == CommandResult { exit_code: 1, stderr }
  })
}

const sound_history: Str = `{"name":"Ana","events":[{"on":"2025-01-01","type":"posting","city":"London","initiator":"employer"}]}`

// Ways to spoil that history, and the part of it that the refusal has to point to.
table Slip    | before: Str               | after: Str                   | clue: Str {
  bad_city    | "London"                  | "Oslo"                       | "Oslo"
  too_early   | "2025"                    | "2005"                       | "2005-01-01"
  bad_date    | "01-01"                   | "02-30"                      | "events[0].on"
  bad_type    | "posting"                 | "transfer"                   | "events[0].type"
  bad_cost    | `"city"`                  | `"cost":-1,"city"`           | "events[0].cost"
  missing     | `,"initiator":"employer"` | ""                           | "events[0].initiator"
  unknown     | `"city"`                  | `"fare":1,"city"`            | "events[0].fare"
  repeated    | `"city"`                  | `"city":"Oslo","city"`       | "events[0].city"
  null_family | `"events"`                | `"dependents":null,"events"` | "dependents"
}

test "each history with any kind of fault has one line, and no other has" (slips: List<Slip?>)
    with scenarios {
  var histories = List<Text>(), faults = List<(Int, Slip)>()
  for at, drawn in slips {
    history = sound_history.replace("Ana", "Ana {at + 1}")
    if drawn is some(slip) {
      histories.push(history.replace(slip.before, slip.after))
      faults.push((at + 1, slip))
    } else {
      histories.push(history)
    }
  }

  contents = "[{histories.join(",")}]"
  with_files(demo_policy_json, contents, () => {
    outcome = run_command("standing p s --on 2026-03-01 --json")
    expect ask_library(contents, "2026-03-01") == outcome
    expect outcome.exit_code == if faults.is_empty() { 0 } else { 1 }
    expect outcome.stdout.lines().size == if faults.is_empty() { slips.size } else { 0 }

    lines = outcome.stderr.lines()
    expect lines.size == faults.size
    for at, (number, slip) in faults {
      expect lines[at].starts_with("postings: employee {number}, Ana {number}: ")
      expect lines[at].contains(slip.clue)
    }
  })
}

test "one refused history holds back the good ones, in every report" with scenarios {
  command = "{each("standing", "days")} p s --on 2026-03-01{each("", " --json")}"
  stderr = "postings: employee 1, Mere Tane: Sam is listed twice as a dependent\n"
  staff = demo_staff_json.replace(`["Sam", `, `["Sam", "Sam", `)
  with_files(demo_policy_json, staff, () => {
    expect run_command(command) == CommandResult { exit_code: 1, stderr }
  })
}

// A default for any of these would decide who pays, or how much.
test "a move with no initiator, or with an unclear cost, is refused" with scenarios {
  (before, after, why) = each(
    (`"initiator": "employer", `, "", `1, Mere Tane: "[0].events[0].initiator": is needed`),
    (
      `"separation", "initiator": "employee"`,
      `"separation"`,
      `2, Tom Reid: "[1].events[1].initiator": is needed`,
    ),
    (
      `"cost": 12000`,
      `"costs": 12000`,
      `2, Tom Reid: "[1].events[0].costs": isn't allowed here. Did you mean cost?`,
    ),
    (
      `"cost": 12000`,
      `"cost": 12000.001`,
      `2, Tom Reid: "[1].events[0].cost": must have at most 2 digits after the point`,
    ),
  )
  staff = demo_staff_json.replace(before, after)
  with_files(demo_policy_json, staff, () => {
    expect run_command("standing p s --on 2026-03-01")
      == CommandResult { exit_code: 1, stderr: "postings: employee {why}\n" }
  })
}

test "a file that isn't a list of named histories is refused" with scenarios {
  (staff, why) = each(
    ("[", "staff: must be JSON, but ends too soon"),
    (`{}`, "staff: must be a list"),
    ("[1]", `employee 1: "[0]": must be an object`),
    (`[{"name":" ","events":[]}]`, `employee 1: "[0].name": can't be blank`),
  )
  with_files(demo_policy_json, staff, () => {
    expect run_command("standing p s --on 2026-03-01")
      == CommandResult { exit_code: 1, stderr: "postings: {why}\n" }
    expect ask_library(staff, "2026-03-01").stderr == "postings: {why}\n"
  })
}

test "a bad file or option" with scenarios {
  with_files(demo_policy_json, demo_staff_json, () => {
    write_file("negative", demo_staff_json.replace("21000", "-1"))
    write_file("homeless", demo_policy_json.replace(`"home": "Wellington"`, `"home": "Oslo"`))
    expect run_command("standing p negative --on 2026-03-01") == CommandResult {
      exit_code: 1,
      stderr: "postings: employee 1, Mere Tane: \"[0].events[0].cost\": must be at least 0\n",
    }

    expect run_command("standing homeless s --on 2026-03-01") == CommandResult {
      exit_code: 1,
      stderr: "postings: policy: the home city, Oslo, isn't among the cities\n",
    }

    expect run_command("standing p x --on 2026-03-01")
      == CommandResult { exit_code: 2, stderr: "postings: \"x\": no such file or folder\n" }
    expect run_command("standing p s --on 2026-02-30").exit_code == 2
  })
}

test "a policy with an unknown grade is refused, even for a city where nobody serves"
    with scenarios {
  policy = policy_json_with(`"2025-07-01": "C"`, `"2025-07-01": "E"`)
  stderr = "postings: policy: Jakarta has the grade E, which isn't among the grades\n"
  with_files(policy, "[{sound_history}]", () => {
    expect run_command("standing p s --on 2026-03-01") == CommandResult { exit_code: 1, stderr }
  })
}

test "days names a staff file that's missing" with scenarios {
  stderr = "postings: \"staff.json\": no such file or folder\n"
  with_files(demo_policy_json, demo_staff_json, () => {
    expect run_command("days p staff.json --on 2026-03-01")
      == CommandResult { exit_code: 2, stderr }
  })
}
