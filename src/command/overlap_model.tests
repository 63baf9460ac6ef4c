// Compares the command and the library with a model that looks for overlaps a day at a time. Keep
// it apart from src/overlaps.stet, or one slip would change both.
import json
import server/scenarios { run_command }
import ../history { Employee, Event }
import ../main { ask_library, with_files }
import ../policy { Name }
import ../samples { demo_policy_json, ordered, resigns, staff_json }

type Offset = Int where 0 <= it <= 12

// One record, whose dates count from the start of 2025. With no length, it never ends.
data DrawnRecord { is_namesake: Bool, start: Offset, length: Offset?, has_own_fault: Bool }

// Names have to match exactly, so these are two people.
fn DrawnRecord.name(self) -> Name {
  if @is_namesake { "ana" } else { "Ana" }
}

fn DrawnRecord.has(self, day: Int) -> Bool { @start <= day < @start + (@length else 99) }

fn DrawnRecord.employee(self) -> Employee {
  var events: List<Event> = [ordered("2025-01-{(1 + @start).zero_pad(2)}", "London")]
  if @length is some(days) {
    events.push(resigns("2025-01-{(1 + @start + days).zero_pad(2)}"))
  }

  Employee { name: @name(), dependents: if @has_own_fault { ["Jo", "Jo"] } else { [] }, events }
}

// The reasons that the last of these records may be refused for. There are none if it's sound.
fn fair_reasons(records: [DrawnRecord]) -> List<Text> {
  own = records[records.size - 1]
  if own.has_own_fault { return ["Jo is listed twice as a dependent"] }
  var reasons = List<Text>()
  for at, above in records[..records.size - 1] {
    if above.has_own_fault or above.name() != own.name() { continue }
    for day in 0..25 {
      if above.has(day) and own.has(day) {
        reasons.push_unique(
          "overlaps employee {at + 1}, whose record has the same name and shares a day of service"
        )
      }
    }
  }

  reasons
}

fn check_overlaps(records: [DrawnRecord]) {
  employees = records.map(drawn => drawn.employee())
  with_files(demo_policy_json, staff_json(employees), () => {
    outcome = run_command("standing p s --on 2025-01-06 --json")
    expect ask_library(json.encode(employees), "2025-01-06") == outcome

    var lines = outcome.stderr.lines().reversed()
    expect outcome.exit_code == if lines.is_empty() { 0 } else { 1 }
    expect outcome.stdout.lines().size == if lines.is_empty() { records.size } else { 0 }

    for at, drawn in records {
      reasons = fair_reasons(records[..at + 1])
      if reasons.is_empty() { continue }
      line = lines.pop() else "accepted"
      expect reasons.any(why => line == "postings: employee {at + 1}, {drawn.name()}: {why}")
    }

    expect lines.is_empty()
  })
}

test "just the records that share a day with a sound one above are refused" (
  records: List<DrawnRecord>,
) with scenarios {
  check_overlaps(records)
}

// Among these, the third may share a day only with a second that's refused itself.
test "the same holds of every three records in a few days" with scenarios {
  spans: List<(Offset, Offset?)> = [
    (0, 1),
    (0, 2),
    (0, 4),
    (1, 0),
    (1, 1),
    (1, 2),
    (2, none),
    (3, 1),
  ]
  check_overlaps([each(spans), each(spans), each(spans)].map(((start, length)) => DrawnRecord {
    is_namesake: false,
    start,
    length,
    has_own_fault: false,
  }))
}
