// What the latest move says about someone's service.
part of standing

proof fn last_move_decides(career: Career, today: Day) {
  spec recorded = career.record()
  spec moves = recorded.moves_by(today)

  claim if moves.first() is some(move) { move.change.value is :posting(_) }
  claim if moves.last() is some(move) and move.change.value is :posting(_) {
    recorded.is_in_service(today)
  }

  past_is_a_prefix(career, today)
}

proof fn last_move_gives_the_post(past: [Event]) {
  claim if record.moves_in(past).last() is some(move) and move.change.value is :posting(posting) {
    record.post_after(past) == posting.city
  }

  if past.size > 0 { last_move_gives_the_post(past[..past.size - 1]) }
}

proof fn same_post_means_no_move(recorded: Record, dependents: [Name], day: Day, next: Day) {
  spec events = recorded.events

  require next == day + 1
  require every at, event in events {
    record.can_follow(event, events[..at], recorded.policy, dependents)
  }

  decreases events.size

  claim if record.post_on(events, next) is some(post) and record.post_on(events, day) == post {
    identical(recorded.moves_by(next), recorded.moves_by(day))
  }

  if events.last() is some(last) {
    spec earlier = Record { ..recorded, events: events[..events.size - 1] }
    same_post_means_no_move(earlier, dependents, day, next)
    last_is_latest(events, recorded.policy, dependents)
    prove record.can_follow(last, earlier.events, recorded.policy, dependents)
    if last.on.day_number() <= day {
      prove identical(recorded.by(next), recorded.by(day))
    } else {
      prove identical(recorded.by(day), earlier.by(day))
      if last.on.day_number() == next {
        prove identical(recorded.by(next), earlier.by(next) + [last])
      } else {
        prove identical(recorded.by(next), earlier.by(next))
      }
    }
  }
}

proof fn last_is_latest(events: [Event], policy: Policy, dependents: [Name]) {
  require every at, event in events { record.can_follow(event, events[..at], policy, dependents) }

  claim if events.last() is some(last) {
    every event in events { event.on.day_number() <= last.on.day_number() }
  }

  if events.size > 0 {
    last_is_latest(events[..events.size - 1], policy, dependents)
  }
}

proof fn same_post_means_same_terms(
  policy: Policy,
  employee: Employee,
  earlier: CurrentTour,
  on: Date,
  later: CurrentTour,
  next: Date,
) {
  spec recorded = Record(policy, employee)

  require record.is_valid(policy, employee) and next.day_number() == on.day_number() + 1
  require Service.serving(earlier).follows(recorded, on)
  require Service.serving(later).follows(recorded, next)

  claim if later.post == earlier.post {
    later.since == earlier.since and later.rotation?.due == earlier.rotation?.due
  }

  same_post_means_no_move(recorded, employee.dependents, on.day_number(), next.day_number())
  last_move_gives_the_post(recorded.by(on.day_number()))
  last_move_gives_the_post(recorded.by(next.day_number()))
  prove record.post_on(recorded.events, on.day_number()) == earlier.post
  prove record.post_on(recorded.events, next.day_number()) == later.post
}
