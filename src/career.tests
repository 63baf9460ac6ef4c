import ./samples {
  arrives, career_of, comes_back, day, demo_policy, departs, duty, evacuated, event, extended,
  goes_home, ordered, requested, resigns,
}

fn Career.city_on(self, member: Member, on: Text) -> Text? {
  (try @place_on(member, day(on))).city.name
}

fn refusal(take events: List<Event>) -> Text {
  _ = career_of(events) catch e { return "{e}" }
  "accepted"
}

test "the family stays at the post during temporary duty" {
  career = career_of([
    ordered("2024-01-01", "Jakarta"),
    arrives("2024-01-01", "Ben"),
    duty("2024-02-01", "London"),
    event("2024-03-01", :temporary_duty_end),
  ])
  expect career.city_on(:employee, "2023-12-31") is none
  expect career.city_on(:employee, "2024-02-01") == "London"
  expect career.city_on(:dependent("Ben"), "2024-02-01") == "Jakarta"
  expect career.city_on(:dependent("Cleo"), "2024-02-01") is none
  expect career.city_on(:employee, "2024-03-01") == "Jakarta"
}

test "an evacuee may go on duty, and comes back to the evacuation" {
  career = career_of([
    ordered("2024-01-01", "Jakarta"),
    evacuated("2024-02-01", "Singapore"),
    duty("2024-02-10", "London"),
    event("2024-03-01", :temporary_duty_end),
    event("2024-04-01", :evacuation_end),
  ])
  expect career.city_on(:employee, "2024-02-10") == "London"
  expect career.city_on(:employee, "2024-03-01") == "Singapore"
  expect career.city_on(:employee, "2024-04-01") == "Jakarta"
}

test "a dependent's stay ends with a departure, an evacuation, a new posting or a separation" {
  ending = each(
    departs("2024-02-01", "Ben"),
    evacuated("2024-02-01", "Singapore"),
    ordered("2024-02-01", "London"),
    resigns("2024-02-01"),
  )
  career = career_of([ordered("2024-01-01", "Jakarta"), arrives("2024-01-05", "Ben"), ending])
  expect career.city_on(:dependent("Ben"), "2024-01-31") == "Jakarta"
  expect career.city_on(:dependent("Ben"), "2024-02-01") is none
}

test "an event that can't follow a posting is refused, with its number and date" {
  on = "2019-06-01"
  (second, why) = each(
    (ordered(on, "Oslo"), "Oslo isn't among the policy's cities"),
    (duty(on, "Port Moresby"), "Port Moresby has no grade yet on that day"),
    (ordered(on, "Jakarta"), "the employee is already posted to that city"),
    (duty(on, "Jakarta"), "the employee is already posted to that city"),
    (evacuated(on, "Jakarta"), "the employee is already posted to that city"),
    (event(on, :temporary_duty_end), "the employee isn't on temporary duty"),
    (event(on, :evacuation_end), "the post isn't evacuated"),
    (arrives(on, "Dev"), "Dev isn't among the employee's dependents"),
    (departs(on, "Ben"), "that dependent doesn't live at the post"),
  )
  expect refusal([ordered("2019-01-01", "Jakarta"), second]) == "event 2, on {on}: {why}"
}

test "a history that contradicts itself is refused" {
  posted = ordered("2024-01-01", "Jakarta")
  ben = arrives("2024-01-01", "Ben")
  expect refusal([ben]) == "event 1, on 2024-01-01: a history has to begin with a posting"
  expect refusal([posted, arrives("2023-12-31", "Ben")])
    == "event 2, on 2023-12-31: it's dated before the event above it"
  expect refusal([posted, ben, ben])
    == "event 3, on 2024-01-01: that dependent already lives at the post"
  expect refusal([posted, evacuated("2024-01-01", "London"), ben])
    == "event 3, on 2024-01-01: a dependent can't arrive at an evacuated post"
  expect refusal([posted, resigns("2024-01-01"), posted])
    == "event 3, on 2024-01-01: the employee has already left the service"
}

test "a dependent can't be listed twice" {
  employee = Employee { name: "Ana", dependents: ["Ben", "Ben"], events: [] }
  expect Career(demo_policy(), employee) fails Refusal.repeated_dependent("Ben")
}

// By 2024, Ana and Ben have each earned several trips.
fn after_years_abroad(later: List<Event>) -> List<Event> {
  [ordered("2020-01-01", "Port Moresby"), arrives("2020-01-01", "Ben")] + later
}

test "a home trip moves only the traveller, and its end brings them back" {
  career = career_of(after_years_abroad([
    goes_home("2024-01-01"),
    comes_back("2024-02-01"),
    goes_home("2024-02-01", "Ben"),
    comes_back("2024-03-01", "Ben"),
  ]))
  days: List<Text> = ["2024-01-31", "2024-02-01", "2024-03-01"]
  expect days.map(on => career.city_on(:employee, on) else "away")
    == ["Wellington", "Port Moresby", "Port Moresby"]
  expect days.map(on => career.city_on(:dependent("Ben"), on) else "away")
    == ["Port Moresby", "away", "Port Moresby"]
}

test "an evacuee may go home, and comes back to the evacuation" {
  career = career_of(after_years_abroad([
    evacuated("2024-01-01", "Singapore"),
    goes_home("2024-02-01"),
    comes_back("2024-03-01"),
  ]))
  expect career.city_on(:employee, "2024-02-01") == "Wellington"
  expect career.city_on(:employee, "2024-03-01") == "Singapore"
}

test "a trip that can't begin or end is refused, with the reason" {
  on = "2024-01-01"
  (first, second, why) = each(
    (ordered(on, "Wellington"), goes_home(on), "the employee is posted at home"),
    (ordered(on, "Wellington"), goes_home(on, "Ben"), "the employee is posted at home"),
    (goes_home(on), goes_home(on), "the traveller is on a home trip already"),
    (goes_home(on, "Ben"), goes_home(on, "Ben"), "the traveller is on a home trip already"),
    (duty(on, "London"), goes_home(on), "the employee is on temporary duty"),
    (departs(on, "Ben"), goes_home(on, "Ben"), "that dependent doesn't live at the post"),
    (goes_home(on), goes_home(on, "Cleo"), "that dependent doesn't live at the post"),
    (goes_home(on), goes_home(on, "Dev"), "Dev isn't among the employee's dependents"),
    (goes_home(on), comes_back(on, "Ana"), "Ana isn't among the employee's dependents"),
    (goes_home(on), comes_back(on, "Ben"), "the traveller isn't on a home trip"),
    (goes_home(on, "Ben"), comes_back(on), "the traveller isn't on a home trip"),
    (
      goes_home(on, "Ben"),
      arrives(on, "Ben"),
      "that dependent is on a home trip, so their return is a home_trip_end",
    ),
  )
  expect refusal(after_years_abroad([first, second])) == "event 4, on {on}: {why}"
}

test "nobody goes home before the home city has a grade" {
  late = samples.policy_with(`"Wellington": { "2015-01-01"`, `"Wellington": { "2024-01-02"`)
  trip = each(goes_home("2024-01-01"), goes_home("2024-01-01", "Ben"))
  employee = Employee { name: "Ana", dependents: ["Ben"], events: after_years_abroad([trip]) }
  expect Career(late, employee) fails :bad_event(3, _, :ungraded_city("Wellington"))
}

test "a trip can be taken on the morning that it's earned, and only once" {
  posted = ordered("2025-01-01", "Port Moresby")
  trip = goes_home("2025-09-28")
  expect career_of([posted, goes_home("2025-09-27")]) fails :bad_event(2, _, :unearned_trip(2))
  expect refusal([posted, trip]) == "accepted"
  expect career_of([posted, trip, comes_back("2025-09-28"), trip]) fails :bad_event(
    4,
    _,
    :unearned_trip(540),
  )
}

test "nobody can spend another's trip" {
  events = after_years_abroad([arrives("2024-01-01", "Cleo"), goes_home("2024-01-11", "Cleo")])
  expect career_of(events) fails :bad_event(4, _, :unearned_trip(520))
}

test "an unearned trip is named before a later fault, but after any other of its own" {
  posted = ordered("2025-01-01", "Port Moresby")
  trip = goes_home("2025-01-02")
  later = each(ordered("2026-01-01", "Oslo"), ordered("2024-01-01", "London"))
  expect career_of([posted, trip, later]) fails :bad_event(2, _, :unearned_trip(538))
  expect career_of([posted, duty("2025-01-01", "London"), trip]) fails :bad_event(
    3,
    _,
    :conflict(:on_duty),
  )
}

test "an extension needs a tour abroad, and has to run past its own day" {
  on = "2024-01-01"
  expired = "event 4, on {on}: an extension's until has to be after its own day"
  at_home = "event 4, on {on}: the employee is posted at home"
  (first, until, answer) = each(
    (duty(on, "Wellington"), "2024-01-02", "accepted"),
    (duty(on, "Wellington"), "2024-01-01", expired),
    (duty(on, "Wellington"), "2023-12-31", expired),
    (ordered(on, "Wellington"), "2024-01-02", at_home),
    (ordered(on, "Wellington"), "2024-01-01", at_home),
    (resigns(on), "2024-01-02", "event 4, on {on}: the employee has already left the service"),
  )
  expect refusal(after_years_abroad([first, extended(on, until)])) == answer
}

test "a history can't begin with an extension" {
  expect career_of([extended("2024-01-01", "2025-01-01")]) fails :bad_event(1, _, :not_yet_posted)
}

test "an evacuation during duty is refused, even a second one, but for any other fault first" {
  on = "2024-01-01"
  earlier = after_years_abroad([each(departs(on, "Ben"), evacuated(on, "Jakarta"))])
  (city, problem) = each(
    ("Singapore", Problem.conflict(:unclear_evacuation)),
    ("London", Problem.conflict(:unclear_evacuation)),
    ("Port Moresby", Problem.conflict(:same_city)),
    ("Oslo", Problem.unknown_city("Oslo")),
  )
  expect refusal(earlier + [duty(on, "London"), evacuated(on, city)])
    == "event 5, on {on}: {problem}"
}

test "a second posting on one day is refused, whoever wanted either, but a separation isn't" {
  on = "2024-01-01"
  first = each(ordered(on, "London"), requested(on, "London"))
  second = each(ordered(on, "Jakarta"), requested(on, "Jakarta"))
  expect career_of([first, second]) fails :bad_event(2, _, :second_posting)
  expect career_of([first, duty(on, "Singapore"), second]) fails :bad_event(3, _, :second_posting)
  expect career_of([first, ordered(on, "Oslo")]) fails :bad_event(2, _, :unknown_city("Oslo"))
  expect refusal([first, resigns(on)]) == "accepted"
}

test "a second posting is refused on the calendar's first day too" {
  on = "0000-01-01"
  ancient = Policy.from_json(samples.demo_policy_json.replace("2015-01-01", on))
  employee = Employee { name: "Ana", events: [ordered(on, "London"), ordered(on, "Jakarta")] }
  expect Career(ancient, employee) fails :bad_event(2, _, :second_posting)
}

test "a posting below an arrival of its day is refused, but for any other fault first" {
  on = "2024-01-01"
  cleo = arrives(on, "Cleo")
  (first, second, city, problem) = each(
    (cleo, evacuated(on, "Singapore"), "London", Problem.posting_after_arrival),
    (cleo, duty(on, "Singapore"), "Oslo", Problem.unknown_city("Oslo")),
    (cleo, duty(on, "Singapore"), "Port Moresby", Problem.conflict(:same_city)),
    (ordered(on, "Jakarta"), cleo, "Port Moresby", Problem.same_day_return),
    (ordered(on, "Jakarta"), cleo, "London", Problem.second_posting),
  )
  expect refusal(after_years_abroad([first, second, requested(on, city)]))
    == "event 5, on {on}: {problem}"
}

test "a departure or the end of a trip may be listed above a posting of its day" {
  on = "2024-01-01"
  above = each(departs(on, "Ben"), comes_back(on, "Ben"))
  expect refusal(after_years_abroad([goes_home("2023-12-01", "Ben"), above, ordered(on, "London")]))
    == "accepted"
}
