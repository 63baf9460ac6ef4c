// Why the status that's in force on a day is the one that the events up to that day lead to.
part of career

// Whether this is where the events in `past` leave the family.
spec fn Status.follows(self, policy: Policy, past: [Event]) -> Bool {
  match self {
    :not_yet_posted => past.is_empty()
    :separated => past.last() is some(last) and last.change.value is :separation(_)
    :serving(assignment) => is_named(policy, assignment.post, record.post_after(past))
      and is_named(policy, assignment.duty, record.duty_after(past))
      and is_named(policy, assignment.haven, record.haven_after(past))
      and is_named(
        policy,
        assignment.trip,
        if record.is_on_trip(past, :employee) { some(policy.home) } else { none },
      )
      and every name: Name {
        assignment.family.has(name) == record.has_moved_to_post(past, name)
          and assignment.travellers.has(name) == record.is_on_trip(past, :dependent(name))
      }
  }
}

spec fn is_named(policy: Policy, city: Frozen<City>?, name: Name?) -> Bool {
  if name is some(known) {
    city is not none and identical(policy.city(known), city)
  } else {
    city is none
  }
}

// Each event has a status from its date on.
spec fn follows_events(statuses: Timeline<Status>, policy: Policy, events: [Event]) -> Bool {
  opaque

  statuses.entries.size == events.size and every at, entry in statuses.entries {
    entry.from == events[at].on.day_number() and entry.value.follows(policy, events[..at + 1])
  }
}

// What `record.can_follow` asks of a posting, besides that it fits where the family is.
spec fn can_be_posted(past: [Event], day: Day, city: Name) -> Bool {
  record.post_on(past, day - 1) != city and every above in past {
    if above.on.day_number() == day { above.change.value is not :posting(_) | :arrival(_) }
  }
}

proof fn next_status(career: Career, event: Event, policy: Policy, dependents: Set<Name>) {
  spec past = career.events
  spec day = event.on.day_number()
  spec fits = record.fits_whereabouts(event, past, policy, dependents.keys())

  require identical(career.policy, policy) and not career.statuses.changes_after(day)

  claim if event.change.value is :posting(to) {
    (career.status_after(event, policy, dependents) returns _)
      == (fits and can_be_posted(past, day, to.city))
  } by {
    only_a_posting_changes_the_post(past, day)
  }

  claim if event.change.value is not :posting(_)
      and career.status_after(event, policy, dependents) fails _ {
    not fits
  } by {
    cases event.change.value
  }

  claim if career.status_after(event, policy, dependents) returns next {
    fits and next.follows(policy, past + [event])
  } by {
    cases event.change.value
  }

  prove (career.statuses.entries.last()?.value else Status.not_yet_posted).follows(policy, past)
}

// So a return to the post of the day before is always a second posting, or to the current post.
proof fn only_a_posting_changes_the_post(past: [Event], day: Day) {
  require every event in past { event.on.day_number() <= day }

  claim if record.post_after(past) is some(post) {
    record.post_on(past, day - 1) == post or any event in past {
      event.on.day_number() == day and event.change.value is :posting(_)
    }
  }

  if past.size > 0 { only_a_posting_changes_the_post(past[..past.size - 1], day) }
}

proof fn same_names_allow_same_events(one: [Name], other: [Name], events: [Event], policy: Policy) {
  require every name: Name { one.has(name) == other.has(name) }

  claim every at, event in events {
    record.can_follow(event, events[..at], policy, one)
      == record.can_follow(event, events[..at], policy, other)
  }
}

proof fn happened_first(events: [Event], day: Day, count: Int) {
  require 0 <= count <= events.size
  require every at, event in events { (at < count) == (event.on.day_number() <= day) }

  claim identical(events.filter(event => event.on.day_number() <= day), events[..count])
}

pub proof fn past_is_a_prefix(career: Career, day: Day) {
  spec count = career.statuses.changes_by(day)

  claim identical(career.record().by(day), career.events[..count])
  claim every at, event in career.events { (at < count) == (event.on.day_number() <= day) }

  happened_first(career.events, day, count)
}

proof fn status_on(career: Career, day: Day) {
  claim (career.statuses.on(day) else :not_yet_posted).follows(
    career.policy,
    career.record().by(day),
  )

  past_is_a_prefix(career, day)
}

proof fn serving_on(career: Career, day: Day) {
  claim (career.statuses.on(day) is some(:serving(_))) == career.record().is_in_service(day)

  spec events = career.events
  spec count = career.statuses.changes_by(day)
  if count > 0 {
    prove career.statuses.entries[count - 1].value.follows(career.policy, events[..count])
  }
}

pub proof fn posting_begins_an_assignment(career: Career, at: Int) {
  require 0 <= at < career.events.size

  claim at < career.statuses.entries.size
  claim if career.events[at].change.value is :posting(posting) {
    career.statuses.entries[at].value is :serving(assignment)
      and identical(career.record().policy.city(posting.city), some(assignment.post))
  }
}
