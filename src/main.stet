// The command that drives the library. Nothing else reads a file or prints.
must not panic

import cli
import io
import json { Json }
import system
import time { Date }
import ./career { Career, Refusal }
import ./history { Employee }
import ./overlaps
import ./policy { Name, Policy }
import ./report
import ./standing { Standing }
import ./statement { Statement }

// Works out home leave, rotation dates and relocation costs for overseas staff.
type Command =
  | standing(Query)  // say where each employee stands
  | days(Query)      // list the post and grade that each day belongs to

data Query {
  policy: cli.File,  // the grades, cities and terms, in JSON
  staff: cli.File,   // each employee's history, in JSON
  on: Date,          // report as of the morning of this day
  as_json: Bool,     // print a line of JSON for each employee
}

Command is cli.Cli

Query is cli.Cli {
  policy as "POLICY", staff as "STAFF", on as "--on DATE", as_json as "--json"
}

type Failure = refused(List<Text>) | unreadable(Text)

fn read_file(file: cli.File) -> List<u8> {
  io.read(file.path()) catch e { fail Failure.unreadable("{e}") }
}

// Leaves each history to be read by itself, so that a fault in one can't hide one in another.
const list_only = json.Options { max_depth: 1, keep_deeper_raw: true }

data Named is Json { name: Name }

// Says whose history is refused, by name too if that much of it can be read.
fn identify(number: Int, written: json.Node) -> Text {
  named = written.decode<Named>() catch _ { return "employee {number}" }
  "employee {number}, {named.name}"
}

// Words every employee's answer, or else names every history that's refused. A report with people
// missing could be taken for a whole one.
fn report_staff(query: Query, describe: fn(Policy, Employee) -> Text fails Refusal) -> Text {
  policy_json = read_file(query.policy)
  staff_json = read_file(query.staff)
  terms = Policy.from_json(policy_json) catch e { fail Failure.refused(["policy: {e}"]) }
  staff = json.parse_with(staff_json, list_only) catch e { fail Failure.refused(["staff: {e}"]) }
  histories = staff.root().items() catch e { fail Failure.refused(["staff: {e}"]) }

  var answers = List<Text>(), refusals = Map<Int, Text>(), spells = List<overlaps.Spell>()
  for at, written in histories.list() {
    {
      employee = written.decode_strict<Employee>()
      period = Career(terms, employee).service()
      spells.push(overlaps.Spell { number: at + 1, name: employee.name, period })
      answers.push(describe(terms, employee))
    } catch failure {
      why = match failure {
        Refusal(refusal) => "{refusal}"
        // The error's own text is for logs, and hides the name of an unknown field.
        json.Error(e) => "\"{e.path}\": {e.reason}"
      }

      refusals[at + 1] = "{identify(at + 1, written)}: {why}"
    }
  }

  overlapped = overlaps.find(spells)
  for spell in spells {
    above = overlapped.get(spell.number) else continue
    refusals[spell.number] = "employee {spell.number}, {spell.name}: overlaps employee {above}, "
      + "whose record has the same name and shares a day of service"
  }

  if not refusals.is_empty() {
    fail Failure.refused(refusals.entry_list().sorted_by(line => line.key).map(line => line.value))
  }

  answers.join(if query.as_json { "" } else { "\n" })
}

fn run(command: Command) -> Text {
  match command {
    :standing(query) => report_staff(query, (terms, employee) => {
      found = Standing(terms, employee, query.on)
      if query.as_json { json.encode(found) + "\n" } else { report.of_standing(found) }
    })
    :days(query) => report_staff(query, (terms, employee) => {
      found = Statement(terms, employee, query.on)
      if query.as_json { json.encode(found) + "\n" } else { report.of_statement(found) }
    })
  }
}

fn complain(exit_code: u8, messages: [Text]) -> u8 {
  for message in messages {
    _ = io.report(exit_code, "postings: {system.unquoted_line(message)}")
  }

  exit_code
}

fn main() -> u8 {
  command = cli.read<Command>("postings") catch e { return cli.report(e) }
  output = run(command) catch failure {
    return match failure {
      :refused(messages) => complain(1, messages)
      :unreadable(message) => complain(2, [message])
    }
  }

  io.with_stdout(add => add(output)) catch e {
    return complain(3, ["the output is incomplete: {e}"])
  }

  0
}
