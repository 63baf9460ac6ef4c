import ./samples { arrives, date, demo_policy, evacuated, let_go, ordered, requested, resigns }

fn standing_of(take events: List<Event>, on: Text) -> Standing {
  Standing(demo_policy(), Employee { name: "Ana", dependents: ["Ben"], events }, date(on))
}

test "the whole standing of an evacuated family" {
  events = [
    requested("2025-01-01", "Port Moresby", 5460),
    arrives("2025-02-01", "Ben"),
    evacuated("2025-10-01", "Singapore"),
  ]
  expect standing_of(events, "2025-10-11") == Standing {
    name: "Ana",
    on: date("2025-10-11"),
    service: :serving(CurrentTour {
      post: "Port Moresby",
      since: date("2025-01-01"),
      whereabouts: Whereabouts { city: "Singapore", grade: "A", reason: :evacuation },
      rotation: Rotation { due: date("2026-07-01"), days_left: 263 },
      repayable: 0,
      hardship_credit: 273,
      may_request: ["B", "C", "D"],
    }),
    leave: Leave {
      weighted_days: 556,
      trips_earned: 1,
      trips_taken: 0,
      trips_left: 1,
      toward_next_trip: 16,
    },
    dependents: [
      DependentStanding {
        name: "Ben",
        is_at_post: false,
        is_on_home_trip: false,
        leave: Leave {
          weighted_days: 484,
          trips_earned: 0,
          trips_taken: 0,
          trips_left: 0,
          toward_next_trip: 484,
        },
      },
    ],
    repayments: [],
  }
}

test "an event counts from the morning of its date" {
  events = [requested("2025-01-01", "London", 1000), resigns("2026-01-01")]
  expect standing_of(events, "2024-12-31").service is :not_yet_posted
  expect standing_of(events, "2025-01-01").service is :serving(_)
  expect standing_of(events, "2025-12-31").repayments == []
  expect standing_of(events, "2026-01-01").service is :separated
  expect standing_of(events, "2026-01-01").repayments.map(due => due.amount) == [500]
}

test "of two moves on one day, the first ends the tour and decides who pays" {
  asked = requested("2025-01-01", "London", 1000)
  order = ordered("2026-01-01", "Jakarta", 2000)
  expect standing_of([asked, order, resigns("2026-01-01")], "2026-01-01").repayments == []
  own_moves = [asked, requested("2026-01-01", "Singapore"), let_go("2026-01-01")]
  expect standing_of(own_moves, "2026-01-01").repayments
    == [Repayment { on: date("2026-01-01"), post: "London", amount: 500 }]
}

test "a mistake in a planned move is refused before its day comes" {
  events = [ordered("2025-01-01", "London"), ordered("2030-01-01", "Oslo")]
  expect standing_of(events, "2026-01-01") fails :bad_event(2, _, :unknown_city("Oslo"))
}
