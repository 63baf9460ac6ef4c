// What the tests share.
import json
import time { Date }
import ./calendar { Day }
import ./career { Career }
import ./history {
  Change, Cost, Dependent, Destination, Employee, Event, Extension, Posting, Separation, Traveller,
}
import ./policy { Name, Policy }

pub const demo_policy_json: Str = embed "../demo/policy.json"
pub const demo_staff_json: Str = embed "../demo/staff.json"

// Unlike the demo's policy, this regrades no city, and grade B takes no credit.
pub const steady_policy_json = """
  \{
    "home": "Wellington", "weighted_days_per_trip": 540, "repayment_months": 24, "credit_months": 60,
    "grades": \{
      "A": \{ "weight": 1, "tour_months": 48, "credit_to_request": 300 },
      "B": \{ "weight": 1.25, "tour_months": 36 },
      "D": \{ "weight": 2, "tour_months": 18 }
    },
    "cities": \{
      "Wellington": \{ "2015-01-01": "A" }, "London": \{ "2015-01-01": "A" },
      "Jakarta": \{ "2015-01-01": "B" }, "Port Moresby": \{ "2015-01-01": "D" }
    }
  }
  """

pub fn staff_json(employees: List<Employee>) -> Text { json.encode(employees) }

pub fn demo_policy() -> Policy { Policy.from_json(demo_policy_json) }

// The demo's policy, with one piece of its text replaced.
pub fn policy_json_with(before: Str, after: Str) -> Text {
  require demo_policy_json.contains(before)

  demo_policy_json.replace(before, after)
}

pub fn policy_with(before: Str, after: Str) -> Policy {
  Policy.from_json(policy_json_with(before, after))
}

pub fn date(text: Text) -> Date { Date.parse(text) else panic("a test has a bad date") }

pub fn day(text: Text) -> Day { date(text).day_number() }

pub fn event(on: Text, take change: Change) -> Event { Event(date(on), change) }

pub fn ordered(on: Text, city: Name, cost: Cost = 0) -> Event {
  event(on, :posting(Posting { city, initiator: :employer, cost }))
}

pub fn requested(on: Text, city: Name, cost: Cost = 0) -> Event {
  event(on, :posting(Posting { city, initiator: :employee, cost }))
}

pub fn duty(on: Text, city: Name) -> Event { event(on, :temporary_duty(Destination { city })) }

pub fn evacuated(on: Text, city: Name) -> Event { event(on, :evacuation(Destination { city })) }

pub fn arrives(on: Text, name: Name) -> Event { event(on, :arrival(Dependent { name })) }

pub fn departs(on: Text, name: Name) -> Event { event(on, :departure(Dependent { name })) }

pub fn goes_home(on: Text, name: Name? = none) -> Event {
  event(on, :home_trip(Traveller { name }))
}

pub fn comes_back(on: Text, name: Name? = none) -> Event {
  event(on, :home_trip_end(Traveller { name }))
}

pub fn extended(on: Text, until: Text) -> Event {
  event(on, :extension(Extension { until: date(until) }))
}

pub fn resigns(on: Text) -> Event { event(on, :separation(Separation { initiator: :employee })) }

pub fn let_go(on: Text) -> Event { event(on, :separation(Separation { initiator: :employer })) }

// Ana's career under the demo's policy. Her dependents are Ben and Cleo.
pub fn career_of(take events: List<Event>) -> Career {
  Career(demo_policy(), Employee { name: "Ana", dependents: ["Ben", "Cleo"], events })
}
