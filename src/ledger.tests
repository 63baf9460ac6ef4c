import ./samples { arrives, career_of, day, duty, evacuated, event, ordered, resigns }

fn summary(career: Career, member: Member, on: Text) -> List<Text> {
  stretches(career, member, Period.before(day(on))).map(stretch => {
    "{stretch.period.days()} in {stretch.place.city.name} at {stretch.grade.name}"
  })
}

test "a regrading splits a stay" {
  career = career_of([ordered("2025-06-21", "Jakarta")])
  expect summary(career, :employee, "2025-07-06") == ["10 in Jakarta at B", "5 in Jakarta at C"]
}

test "a day of travel belongs to the last city reached" {
  career = career_of([
    ordered("2024-01-01", "Jakarta"),
    duty("2024-01-11", "London"),
    duty("2024-01-11", "Port Moresby"),
    resigns("2024-01-12"),
  ])
  expect summary(career, :employee, "2030-01-01")
    == ["10 in Jakarta at B", "1 in Port Moresby at D"]
}

test "an evacuated dependent has no days until they come back" {
  career = career_of([
    ordered("2024-01-01", "Port Moresby"),
    arrives("2024-01-01", "Ben"),
    evacuated("2024-01-11", "Singapore"),
    event("2024-01-21", :evacuation_end),
    arrives("2024-01-28", "Ben"),
  ])
  expect summary(career, :dependent("Ben"), "2024-01-31")
    == ["10 in Port Moresby at D", "3 in Port Moresby at D"]
  expect summary(career, :dependent("Cleo"), "2024-01-31") == []
}
