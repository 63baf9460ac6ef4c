// Calls the library directly, with the contents of a staff file and with a history that's built in
// code.
import postings { Employee, Event, Policy, Posting, Staff, Standing }
import time { Date }

const policy_json: Str = embed "policy.json"
const staff_json: Str = embed "staff.json"

fn main() -> u8 {
  policy = Policy.from_json(policy_json)
  on = Date { year: 2026, month: 1, day: 1 }

  // Use this and not `json.decode`, which skips a misspelt field and compares no records.
  staff = Staff.from_json(policy, staff_json) catch problem {
    for reason in problem.reasons() { Log.line("refused: {reason}") }
    return 1
  }

  for employee in staff.employees {
    Console.print("{employee.name}'s trips left: {Standing(policy, employee, on).leave.trips_left}")
  }

  posted = Event(Date { year: 2025, month: 1, day: 1 }, :posting(Posting {
    city: "Port Moresby",
    initiator: :employee,
    cost: 5460,
  }))

  found = Standing(policy, Employee { name: "Ana", events: [posted] }, on)
  Console.print("home trips earned: {found.leave.trips_earned}")
  if found.service is :serving(tour) { Console.print("still repayable: {tour.repayable}") }
  0
}
