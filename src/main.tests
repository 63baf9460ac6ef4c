// How the tests in command/ run the real main, on a simulated machine. That folder has a file for
// each subject.
import server/scenarios { CommandResult }
import ./samples
import ./staff { Staff }

// Runs `scene` on a machine that has the policy in the file p, and the staff in s.
pub fn with_files(policy_file: Str, staff_file: Str, scene: fn()) {
  scenarios.run(main, autostart: false, files: [("p", policy_file), ("s", staff_file)], scene)
}

// What another program gets from the library for a staff file: everyone's standing as a line of
// JSON, or else the reasons for refusing it.
pub fn ask_library(contents: Str, on: Text) -> CommandResult {
  terms = samples.demo_policy()
  everyone = Staff.from_json(terms, contents) catch problem {
    stderr = problem.reasons().map(reason => "postings: {reason}\n").join("")
    return CommandResult { exit_code: 1, stderr }
  }

  standings = everyone.employees.map(employee => Standing(terms, employee, samples.date(on)))
  CommandResult { stdout: standings.map(found => json.encode(found) + "\n").join("") }
}
