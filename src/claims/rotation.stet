// What's proved about a standing's rotation date, from day to day and under extensions.
part of standing

// Someone whose post is the same as on the day before is on the same tour, and only an extension on
// that day changes their rotation date.
pub proof fn staying_never_restarts_a_tour(
  policy: Policy,
  employee: Employee,
  on: Date,
  next: Date,
) {
  require record.is_valid(policy, employee) and next.day_number() == on.day_number() + 1

  claim if Standing(policy, employee, on).service is :serving(earlier)
      and Standing(policy, employee, next).service is :serving(later)
      and later.post == earlier.post {
    later.since == earlier.since
      and (later.rotation?.due == earlier.rotation?.due
        or has_extension_on(employee.events, next.day_number()))
  }

  if Standing(policy, employee, on).service is :serving(earlier)
      and Standing(policy, employee, next).service is :serving(later) {
    spec tour_index = Record(policy, employee).moves_by(on.day_number()).size - 1
    extensions_stay(Career(policy, employee), on.day_number(), next.day_number(), tour_index)
    same_post_means_same_terms(policy, employee, earlier, on, later, next)
  }
}

spec fn has_extension_on(events: [Event], day: Day) -> Bool {
  any event in events {
    event.on.day_number() == day and event.change.value is :extension(_)
  }
}

// For the rest of an extended tour, rotation isn't due before the agreed date.
pub proof fn an_agreed_date_is_kept(policy: Policy, employee: Employee, at: Int, on: Date) {
  require is_in_current_tour(employee.events, at, on.day_number())

  claim if employee.events[at].change.value is :extension(extension)
      and Standing(policy, employee, on) returns found {
    found.service.rotation_day() is some(due) and extension.until.day_number() <= due
  }

  if Standing(policy, employee, on) returns found {
    current_tour_keeps_date(Career(policy, employee), employee.dependents, at, found.service, on)
  }
}

// Adding an extension to a history never brings rotation forward. It changes no rotation date
// before its own day, or in another tour.
pub proof fn an_extension_only_delays_its_tour(
  policy: Policy,
  plain: Employee,
  extended: Employee,
  at: Int,
  on: Date,
) {
  spec events = extended.events

  require 0 <= at < events.size and events[at].change.value is :extension(_)
  require identical(plain.events, events[..at] + events[at + 1..])

  claim if Standing(policy, plain, on) returns own
      and Standing(policy, extended, on) returns others {
    own.service.rotates_no_later_than(others.service)
      and (own.service.rotation_day() == others.service.rotation_day()
        or is_in_current_tour(events, at, on.day_number()))
  }

  if Standing(policy, plain, on) returns own and Standing(policy, extended, on) returns others {
    spec first = Record(policy, plain)
    spec second = Record(policy, extended)
    past_with_extension(first, second, at, on.day_number())

    // With the same extensions, neither date comes before the other.
    same_moves_rotate_in_order(first, own.service, second, others.service, on)
    same_moves_rotate_in_order(second, others.service, first, own.service, on)
  }
}

// The event has happened by that morning, and no move has followed it.
spec fn is_in_current_tour(events: [Event], at: Int, today: Day) -> Bool {
  0 <= at < events.size
    and events[at].on.day_number() <= today
    and every later in at + 1..events.size {
      if events[later].change.value is :posting(_) | :separation(_) {
        today < events[later].on.day_number()
      }
    }
}

spec fn Service.rotation_day(self) -> Day? {
  :serving(current) = self else return none
  rotation = current.rotation else return none
  rotation.due.day_number()
}

spec fn Service.rotates_no_later_than(self, other: Service) -> Bool {
  due = @rotation_day() else return other.rotation_day() is none
  other.rotation_day() is some(other_due) and due <= other_due
}
