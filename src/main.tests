// These tests run the real main on a simulated machine.
import server/scenarios { CommandResult, run_command, write_file }
import ./history { Event }
import ./policy { Name }
import ./samples {
  arrives, comes_back, demo_policy_json, demo_staff_json, departs, duty, evacuated, event, extended,
  goes_home, ordered, requested, resigns, staff_json, steady_policy_json,
}
import ./staff { Staff }

// Runs `scene` on a machine that has the policy in the file p, and the staff in s.
pub fn with_files(policy_file: Str, staff_file: Str, scene: fn()) {
  scenarios.run(main, autostart: false, files: [("p", policy_file), ("s", staff_file)], scene)
}

// What another program gets from the library for a staff file: everyone's standing as a line of
// JSON, or else the reasons for refusing it.
pub fn ask_library(contents: Str, on: Text) -> CommandResult {
  terms = samples.demo_policy()
  everyone = Staff.from_json(terms, contents) catch problem {
    stderr = problem.reasons().map(reason => "postings: {reason}\n").join("")
    return CommandResult { exit_code: 1, stderr }
  }

  standings = everyone.employees.map(employee => Standing(terms, employee, samples.date(on)))
  CommandResult { stdout: standings.map(found => json.encode(found) + "\n").join("") }
}

test "a record that's pasted twice is refused" with scenarios {
  [mere, tom] = json.decode_strict<List<Employee>>(demo_staff_json) else panic("the demo has two")
  stderr = "postings: employee 3, Tom Reid: overlaps employee 1, "
    + "whose record has the same name and shares a day of service\n"
  with_files(demo_policy_json, staff_json([tom, mere, tom]), () => {
    expect run_command("standing p s --on 2026-03-01") == CommandResult { exit_code: 1, stderr }
  })
}

fn served_2025() -> Employee {
  Employee { name: "Ana", events: [ordered("2025-01-01", "Port Moresby"), resigns("2026-01-01")] }
}

test "a misdated rehire is refused before its day comes" with scenarios {
  rehired = Employee { name: "Ana", events: [ordered("2025-06-01", "London")] }
  stderr = "postings: employee 2, Ana: overlaps employee 1, "
    + "whose record has the same name and shares a day of service\n"
  with_files(demo_policy_json, staff_json([rehired, served_2025()]), () => {
    expect run_command("days p s --on 2025-03-01") == CommandResult { exit_code: 1, stderr }
  })
}

test "a rehire on the day of leaving, and other near misses, are accepted" with scenarios {
  staff = [
    served_2025(),
    Employee { name: "Ana", events: [ordered("2026-01-01", "London")] },
    Employee { name: "Ana", events: [] },
    Employee {
      name: "Eru",
      dependents: ["Sam"],
      events: [
        ordered("2024-12-31", "London"),
        arrives("2024-12-31", "Sam"),
        ordered("2025-01-01", "Port Moresby"),
        arrives("2025-01-01", "Sam"),
      ],
    },
    Employee {
      name: "Tom",
      events: [requested("2025-01-01", "London", 9000), resigns("2025-01-01")],
    },
  ]
  stdout = """
    Employee     Ana
    Standing on  2026-03-01
    Post         none, has left the service
    Home trips   1 left (1 earned, 0 taken), and 190.00 weighted days toward the next

    Employee         Ana
    Standing on      2026-03-01
    Post             London, since 2026-01-01
    Now in           London, grade A (at post)
    Must rotate      2030-01-01 (1,402 days left)
    May request      C, D (hardship credit 0.00)
    Still repayable  0.00
    Home trips       0 left (0 earned, 0 taken), and 59.00 weighted days toward the next

    Employee     Ana
    Standing on  2026-03-01
    Post         none yet
    Home trips   0 left (0 earned, 0 taken), and 0.00 weighted days toward the next

    Employee         Eru
    Standing on      2026-03-01
    Post             Port Moresby, since 2025-01-01
    Now in           Port Moresby, grade D (at post)
    Must rotate      2026-07-01 (122 days left)
    May request      A, B, C, D (hardship credit 424.00)
    Still repayable  0.00
    Home trips       1 left (1 earned, 0 taken), and 309.00 weighted days toward the next
      Sam (at post)  1 left (1 earned, 0 taken), and 309.00 weighted days toward the next

    Employee     Tom
    Standing on  2026-03-01
    Post         none, has left the service
    Fell due     9,000.00 on leaving London, 2025-01-01
    Home trips   0 left (0 earned, 0 taken), and 0.00 weighted days toward the next

    """
  with_files(demo_policy_json, staff_json(staff), () => {
    expect run_command("standing p s --on 2026-03-01") == CommandResult { stdout }
  })
}

type Offset = Int where 0 <= it <= 12

// One record, whose dates count from the start of 2025. With no length, it never ends.
data Spell { is_namesake: Bool, start: Offset, length: Offset?, has_own_fault: Bool }

// Names have to match exactly, so these are two people.
fn Spell.name(self) -> Name {
  if @is_namesake { "ana" } else { "Ana" }
}

fn Spell.has(self, day: Int) -> Bool { @start <= day < @start + (@length else 99) }

fn Spell.employee(self) -> Employee {
  var events: List<Event> = [ordered("2025-01-{(1 + @start).zero_pad(2)}", "London")]
  if @length is some(days) {
    events.push(resigns("2025-01-{(1 + @start + days).zero_pad(2)}"))
  }

  Employee { name: @name(), dependents: if @has_own_fault { ["Jo", "Jo"] } else { [] }, events }
}

// The reasons that the last of these records may be refused for. There are none if it's sound.
fn fair_reasons(spells: [Spell]) -> List<Text> {
  own = spells[spells.size - 1]
  if own.has_own_fault { return ["Jo is listed twice as a dependent"] }
  var reasons = List<Text>()
  for at, above in spells[..spells.size - 1] {
    if above.has_own_fault or above.name() != own.name() { continue }
    for day in 0..25 {
      if above.has(day) and own.has(day) {
        reasons.push_unique(
          "overlaps employee {at + 1}, whose record has the same name and shares a day of service"
        )
      }
    }
  }

  reasons
}

fn check_overlaps(spells: [Spell]) {
  employees = spells.map(spell => spell.employee())
  with_files(demo_policy_json, staff_json(employees), () => {
    outcome = run_command("standing p s --on 2025-01-06 --json")
    expect ask_library(json.encode(employees), "2025-01-06") == outcome

    var lines = outcome.stderr.lines().reversed()
    expect outcome.exit_code == if lines.is_empty() { 0 } else { 1 }
    expect outcome.stdout.lines().size == if lines.is_empty() { spells.size } else { 0 }

    for at, spell in spells {
      reasons = fair_reasons(spells[..at + 1])
      if reasons.is_empty() { continue }
      line = lines.pop() else "accepted"
      expect reasons.any(why => line == "postings: employee {at + 1}, {spell.name()}: {why}")
    }

    expect lines.is_empty()
  })
}

test "just the records that share a day with a sound one above are refused" (spells: List<Spell>)
    with scenarios {
  check_overlaps(spells)
}

// Among these, the third may share a day only with a second that's refused itself.
test "the same holds of every three records in a few days" with scenarios {
  spans: List<(Offset, Offset?)> = [
    (0, 1),
    (0, 2),
    (0, 4),
    (1, 0),
    (1, 1),
    (1, 2),
    (2, none),
    (3, 1),
  ]
  check_overlaps([each(spans), each(spans), each(spans)].map(((start, length)) => Spell {
    is_namesake: false,
    start,
    length,
    has_own_fault: false,
  }))
}
