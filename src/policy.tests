import ./samples { day, demo_policy, policy_with }

fn grade_of(policy: Policy, city: Name, on: Text) -> Text? {
  (try (try policy.city(city)).grades.on(day(on))).name
}

test "a city's grade changes on the day of its regrading" {
  policy = demo_policy()
  expect grade_of(policy, "Jakarta", "2014-12-31") is none
  expect grade_of(policy, "Jakarta", "2025-06-30") == "B"
  expect grade_of(policy, "Jakarta", "2025-07-01") == "C"
}

test "gradings may be listed in any order" {
  policy = policy_with(`"2025-07-01": "C"`, `"2010-01-01": "C"`)
  expect grade_of(policy, "Jakarta", "2014-12-31") == "C"
  expect grade_of(policy, "Jakarta", "2015-01-01") == "B"
}

test "a policy whose parts disagree is refused" {
  expect policy_with(`"home": "Wellington"`, `"home": "Oslo"`) fails Problem.unknown_home("Oslo")
  expect policy_with(`01": "D"`, `01": "E"`) fails Problem.unknown_grade("Port Moresby", "E")

  var draft = json.decode_strict<Draft>(samples.demo_policy_json)
  for _, edit terms in draft.grades { terms.credit_to_request = 1 }
  expect Policy(draft) fails Problem.no_open_grade
}

test "a refusal names what's wrong" {
  expect "{Problem.unknown_grade("Lima", "E")}"
    == "Lima has the grade E, which isn't among the grades"
  expect "{Problem.no_open_grade}"
    == "every grade takes credit, so a new employee could request none"
}

test "a value out of range, a repeated name and a misspelled field are refused" {
  (before, after) = each(
    ("540", "0"),
    ("1.25", "0.99"),
    ("1.25", "1.255"),
    (`"tour_months": 18`, `"tour_months": 0`),
    (`"repayment_months": 24`, `"repayment_months": 1201`),
    ("2025-07-01", "2015-01-01"),
    ("2025-07-01", "2025-02-30"),
    ("London", "Jakarta"),
    ("London", " "),
    ("credit_to_request", "credit"),
  )
  expect policy_with(before, after) fails json.Error { .. }
}
