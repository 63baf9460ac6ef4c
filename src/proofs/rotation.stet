// Why the same post means the same tour, and why more extensions never bring rotation forward.
part of standing

proof fn same_post_means_no_move(recorded: Record, dependents: [Name], day: Day, next: Day) {
  spec events = recorded.events

  require next == day + 1
  require record.is_sound(events, recorded.policy, dependents)

  decreases events.size

  claim if record.post_on(events, next) is some(post) and record.post_on(events, day) == post {
    identical(recorded.moves_by(next), recorded.moves_by(day))
  }

  if events.last() is some(last) {
    spec earlier = Record { ..recorded, events: events[..events.size - 1] }
    same_post_means_no_move(earlier, dependents, day, next)
    record.last_is_latest(events, recorded.policy, dependents)
    prove record.can_follow(last, earlier.events, recorded.policy, dependents)
    if last.on.day_number() <= day {
      prove identical(recorded.by(next), recorded.by(day))
    } else {
      prove identical(recorded.by(day), earlier.by(day))
      if last.on.day_number() == next {
        prove identical(recorded.by(next), earlier.by(next) + [last])
      } else {
        prove identical(recorded.by(next), earlier.by(next))
      }
    }
  }
}

proof fn same_post_means_same_terms(
  policy: Policy,
  employee: Employee,
  earlier: CurrentTour,
  on: Date,
  later: CurrentTour,
  next: Date,
) {
  spec recorded = Record(policy, employee)
  spec tour_index = recorded.moves_by(on.day_number()).size - 1

  require record.is_valid(policy, employee) and next.day_number() == on.day_number() + 1
  require Service.serving(earlier).follows(recorded, on)
  require Service.serving(later).follows(recorded, next)

  claim if later.post == earlier.post {
    later.since == earlier.since
      and (later.rotation?.due == earlier.rotation?.due
        or record.extensions_in(recorded.by(next.day_number()), tour_index)
          != record.extensions_in(recorded.by(on.day_number()), tour_index))
  }

  same_post_means_no_move(recorded, employee.dependents, on.day_number(), next.day_number())

  // On both days, the post that's shown is the one that the rule for refusals looks at.
  record.last_move_gives_the_post(recorded.by(on.day_number()))
  record.last_move_gives_the_post(recorded.by(next.day_number()))
  prove record.post_on(recorded.events, on.day_number()) == earlier.post
  prove record.post_on(recorded.events, next.day_number()) == later.post

  // With the same extensions, neither date comes before the other.
  if later.post == earlier.post {
    more_extensions_rotate_no_sooner(recorded, earlier, on, recorded, later, next)
    more_extensions_rotate_no_sooner(recorded, later, next, recorded, earlier, on)
  }
}

proof fn tour_falls_due_no_sooner(one: Tour, due: Day, other: Tour, other_due: Day) {
  require identical(one.post, other.post) and one.start == other.start
  require are_among(one.extensions, other.extensions)
  require one.falls_due_on(due) and other.falls_due_on(other_due)

  claim due <= other_due
}

proof fn more_extensions_rotate_no_sooner(
  first: Record,
  own: CurrentTour,
  on: Date,
  second: Record,
  others: CurrentTour,
  then: Date,
) {
  spec past = first.by(on.day_number())
  spec other_past = second.by(then.day_number())

  require identical(first.policy, second.policy)
  require identical(record.moves_in(past), record.moves_in(other_past))
  require Service.serving(own).follows(first, on) and Service.serving(others).follows(second, then)

  claim (own.rotation is none) == (others.rotation is none)
  claim if are_among(latest_extensions(past), latest_extensions(other_past))
      and own.rotation is some(sooner)
      and others.rotation is some(later) {
    sooner.due.day_number() <= later.due.day_number()
  }

  if own.rotation is some(sooner) and others.rotation is some(later) {
    spec due = sooner.due.day_number()
    spec other_due = later.due.day_number()
    prove every one: Tour {
      every other: Tour {
        if identical(one.post, other.post)
            and one.start == other.start
            and are_among(one.extensions, other.extensions)
            and one.falls_due_on(due)
            and other.falls_due_on(other_due) {
          due <= other_due
        }
      }
    } by {
      tour_falls_due_no_sooner(one, due, other, other_due)
    }
  }
}

proof fn same_moves_rotate_in_order(
  first: Record,
  own: Service,
  second: Record,
  others: Service,
  on: Date,
) {
  spec past = first.by(on.day_number())
  spec other_past = second.by(on.day_number())

  require identical(first.policy, second.policy)
  require identical(record.moves_in(past), record.moves_in(other_past))
  require own.follows(first, on) and others.follows(second, on)

  claim if are_among(latest_extensions(past), latest_extensions(other_past)) {
    own.rotates_no_later_than(others)
  }

  if own is :serving(own_tour) and others is :serving(other_tour) {
    more_extensions_rotate_no_sooner(first, own_tour, on, second, other_tour, on)
  }
}

proof fn current_tour_keeps_date(
  career: Career,
  dependents: [Name],
  at: Int,
  found: Service,
  on: Date,
) {
  spec recorded = career.record()
  spec events = recorded.events

  require is_in_current_tour(events, at, on.day_number())
  require record.can_follow(events[at], events[..at], recorded.policy, dependents)
  require found.follows(recorded, on)

  claim if events[at].change.value is :extension(extension) {
    found.rotation_day() is some(due) and extension.until.day_number() <= due
  }

  if events[at].change.value is :extension(_) {
    spec past = recorded.by(on.day_number())
    past_is_a_prefix(career, on.day_number())
    extension_lasts(past, at)
    prove record.post_after(past) is some(post) and post != recorded.policy.home
    record.last_move_gives_the_post(past)
  }
}
