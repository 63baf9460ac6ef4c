// Calls the library directly, with a history that's built in code.
import postings { Employee, Event, Policy, Posting, Standing }
import time { Date }

const policy_json: Str = embed "policy.json"

fn main() {
  posted = Event(Date { year: 2025, month: 1, day: 1 }, :posting(Posting {
    city: "Port Moresby",
    initiator: :employee,
    cost: 5460,
  }))

  ana = Employee { name: "Ana", events: [posted] }
  found = Standing(Policy.from_json(policy_json), ana, Date { year: 2026, month: 1, day: 1 })

  Console.print("home trips earned: {found.leave.trips_earned}")
  if found.service is :serving(tour) { Console.print("still repayable: {tour.repayable}") }
}
