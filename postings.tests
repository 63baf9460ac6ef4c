// Uses the library as another program would.
import time { Date }

const policy_json: Str = embed "demo/policy.json"

const staff_json: Str = `[{"name":"Ana","events":[{"on":"2025-01-01","type":"posting","city":"London","initiator":"employee","cost":9000}]}]`

// What Ana still has to repay on 2025-09-01, or why the file is refused.
fn answer_for(contents: Str) -> Text {
  terms = Policy.from_json(policy_json)
  everyone = Staff.from_json(terms, contents) catch problem { return "{problem}" }
  found = Standing(terms, everyone.employees[0], Date { year: 2025, month: 9, day: 1 })
  if found.service is :serving(tour) { "{tour.repayable}" } else { "not serving" }
}

test "a misspelt cost is refused, and not taken for no cost" {
  expect answer_for(staff_json) == "6004.10"
  expect answer_for(staff_json.replace("cost", "costs"))
    == `employee 1, Ana: "[0].events[0].costs": isn't allowed here. Did you mean cost?`
}
