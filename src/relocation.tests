import ./history { Event }
import ./samples {
  career_of, date, day, duty, evacuated, event, extended, let_go, ordered, requested, resigns,
}

fn tours_of(take events: List<Event>) -> List<Tour> {
  tours.begun_by(career_of(events), calendar.last_day)
}

fn bills(take events: List<Event>) -> List<Repayment> { repayments(tours_of(events), 24) }

test "the cost winds down evenly by the day, rounded down" {
  tour = tours_of([requested("2025-01-01", "London", 1000)])[0]
  expect repayable(tour, day("2025-01-01"), 24) == 1000
  expect repayable(tour, day("2026-01-01"), 24) == 500
  expect repayable(tour, day("2026-12-31"), 24) == 1.36
  expect repayable(tour, day("2027-01-01"), 24) == 0
  expect repayable(tour, day("2025-01-01"), 0) == 0
}

test "a tour that's shorter than the repayment term winds it down sooner" {
  tour = tours_of([requested("2025-01-01", "Port Moresby", 546)])[0]
  expect repayable(tour, day("2026-06-30"), 24) == 1
  expect repayable(tour, day("2026-07-01"), 24) == 0
}

test "a regrading that forces a rotation ends the duty" {
  tour = tours_of([requested("2022-10-01", "Jakarta", 1096)])[0]
  expect repayable(tour, day("2025-06-30"), 36) == 93
  expect repayable(tour, day("2025-07-01"), 36) == 0
}

test "the largest cost doesn't overflow" {
  tour = tours_of([requested("2025-01-01", "London", Money.units(Int.max_value()))])[0]
  expect repayable(tour, day("2026-01-01"), 24).units == Int.max_value() / 2
}

test "choosing to leave makes the rest due" {
  leaving = each(resigns("2026-01-01"), requested("2026-01-01", "Jakarta", 9))
  expect bills([requested("2025-01-01", "London", 1000), leaving])
    == [Repayment { on: date("2026-01-01"), post: "London", amount: 500 }]
}

test "being ordered away makes nothing due" {
  on = "2026-01-01"
  order = each(ordered(on, "Jakarta"), let_go(on), duty(on, "Jakarta"), evacuated(on, "Jakarta"))
  expect bills([requested("2025-01-01", "London", 1000), order]) == []
}

test "resigning after an ordered move costs nothing, for that move or the one before" {
  expect bills([
    requested("2025-01-01", "London", 1000),
    ordered("2025-02-01", "Jakarta", 2000),
    resigns("2025-02-02"),
  ]) == []
}

test "an evacuation cancels the cost at home too, and between two spells of duty" {
  expect bills([
    requested("2025-01-01", each("Wellington", "London"), 1000),
    duty("2025-02-01", "Jakarta"),
    event("2025-03-01", :temporary_duty_end),
    evacuated("2025-03-01", each("Jakarta", "Singapore")),
    duty("2025-03-01", "Jakarta"),
    resigns("2026-01-01"),
  ]) == []
}

// A regrading makes rotation due on 2025-07-01. Over 36 months, the cost falls by 1 a day until
// 2025-10-01.
fn regraded_tour(later: List<Event>) -> Tour {
  tours_of([requested("2022-10-01", "Jakarta", 1096)] + later)[0]
}

test "an extension that comes by the due day keeps the cost winding down until the new date" {
  tour = regraded_tour([extended(each("2025-06-01", "2025-07-01"), "2025-09-01")])
  expect repayable(tour, day("2025-07-01"), 36) == 92
  expect repayable(tour, day("2025-08-31"), 36) == 31
  expect repayable(tour, day("2025-09-01"), 36) == 0
}

test "a late extension doesn't bring back a cost that the rotation cancelled" {
  tour = regraded_tour([extended("2025-07-02", "2025-09-01"), resigns("2025-08-01")])
  expect tour.due_day_with_all_extensions() == day("2025-09-01")
  expect repayable(tour, day("2025-07-02"), 36) == 0
  expect repayment(tour, 36) is none
}

test "a second extension keeps the cost only if it comes by the first one's date" {
  (on, owed) = each(("2025-08-01", 30), ("2025-08-02", 0))
  tour = regraded_tour([extended("2025-06-01", "2025-08-01"), extended(on, "2026-01-01")])
  expect repayable(tour, day("2025-09-01"), 36).units == owed * 100
}

test "an extension doesn't lengthen the term that a cost winds down over" {
  events = [requested("2025-01-01", "Port Moresby", 546), extended("2025-01-01", "2028-01-01")]
  tour = tours_of(events)[0]
  expect repayable(tour, day("2026-06-30"), 24) == 1
  expect repayable(tour, day("2026-07-01"), 24) == 0
}
