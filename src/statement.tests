import ./samples { arrives, date, demo_policy, departs, evacuated, ordered }
import ./standing { Standing }

test "the stays follow one another, and add up to the standing" (days: u16) {
  events = [
    ordered("2025-06-01", "Jakarta"),
    arrives("2025-06-09", "Ben"),
    evacuated("2025-08-01", "Wellington"),
    ordered("2025-09-01", "London"),
  ]
  employee = Employee { name: "Ana", dependents: ["Ben"], events }
  on = date("2025-06-01").plus_days(days) else panic("a near date")
  found = Statement(demo_policy(), employee, on)
  totals = Standing(demo_policy(), employee, on)
  expect found.stays.sum(stay => stay.weighted_days) == totals.leave.weighted_days
  expect found.dependents[0].stays.sum(stay => stay.weighted_days)
    == totals.dependents[0].leave.weighted_days

  var next = date("2025-06-01").day_number()
  for stay in found.stays {
    expect stay.first.day_number() == next
    next += stay.days
    expect stay.last.day_number() == next - 1
  }

  expect next == on.day_number()
}

test "two stays aren't joined across an absence" {
  events = [
    ordered("2025-01-01", "London"),
    arrives("2025-01-01", "Ben"),
    departs("2025-01-03", "Ben"),
    arrives("2025-01-04", "Ben"),
  ]
  employee = Employee { name: "Ana", dependents: ["Ben"], events }
  found = Statement(demo_policy(), employee, date("2025-01-07"))
  expect found.dependents[0].stays.map(stay => stay.days) == [2, 3]
}
