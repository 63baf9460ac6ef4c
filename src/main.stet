// The command that drives the library. Nothing else reads a file or prints.
must not panic

import cli
import io
import json
import system
import time { Date }
import ./career { Refusal }
import ./history { Employee }
import ./policy { Policy }
import ./report
import ./staff
import ./standing { Standing }
import ./statement { Statement }

// Works out home leave, rotation dates and relocation costs for overseas staff.
type Command =
  | standing(Query)  // say where each employee stands
  | days(Query)      // list the post and grade that each day belongs to

data Query {
  policy: cli.File,  // the grades, cities and terms, in JSON
  staff: cli.File,   // each employee's history, in JSON
  on: Date,          // report as of the morning of this day
  as_json: Bool,     // print a line of JSON for each employee
}

Command is cli.Cli

Query is cli.Cli {
  policy as "POLICY", staff as "STAFF", on as "--on DATE", as_json as "--json"
}

type Failure = refused(List<Text>) | unreadable(Text)

fn read_file(file: cli.File) -> List<u8> {
  io.read(file.path()) catch e { fail Failure.unreadable("{e}") }
}

// Words every employee's answer, or else names every record that's refused.
fn report_staff(query: Query, describe: pure fn(Policy, Employee) -> Text fails Refusal) -> Text {
  policy_json = read_file(query.policy)
  staff_json = read_file(query.staff)
  terms = Policy.from_json(policy_json) catch e { fail Failure.refused(["policy: {e}"]) }
  document = staff.parse(staff_json) catch e { fail Failure.refused(e.reasons()) }
  answers = staff.answer_each(terms, document, describe) catch e {
    fail Failure.refused(e.reasons())
  }

  answers.join(if query.as_json { "" } else { "\n" })
}

fn run(command: Command) -> Text {
  match command {
    :standing(query) => report_staff(query, (terms, employee) => {
      found = Standing(terms, employee, query.on)
      if query.as_json { json.encode(found) + "\n" } else { report.of_standing(found) }
    })
    :days(query) => report_staff(query, (terms, employee) => {
      found = Statement(terms, employee, query.on)
      if query.as_json { json.encode(found) + "\n" } else { report.of_statement(found) }
    })
  }
}

fn complain(exit_code: u8, messages: [Text]) -> u8 {
  for message in messages {
    _ = io.report(exit_code, "postings: {system.unquoted_line(message)}")
  }

  exit_code
}

fn main() -> u8 {
  command = cli.read<Command>("postings") catch e { return cli.report(e) }
  output = run(command) catch failure {
    return match failure {
      :refused(messages) => complain(1, messages)
      :unreadable(message) => complain(2, [message])
    }
  }

  io.with_stdout(add => add(output)) catch e {
    return complain(3, ["the output is incomplete: {e}"])
  }

  0
}
