// What a history says about each day, read straight from its events. This is the language of the
// claims: none of it runs, and it shares no rule with the code that folds the events.
part proofs/record

import ./assignment { Member, Place, Reason }
import ./calendar { Day, Period }
import ./history { Employee, Event }
import ./ledger
import ./policy { Name, Policy }
import ./tours { DatedExtension }

pub spec data Record { policy: Policy, events: List<Event> }

pub spec fn Record.new(policy: Policy, employee: Employee) -> Record {
  Record { policy, events: employee.events }
}

// The events that have happened by the morning of `day`.
pub spec fn Record.by(self, day: Day) -> [Event] {
  @events.filter(event => event.on.day_number() <= day)
}

// The postings and the separation that have happened by the morning of `day`, in order.
pub spec fn Record.moves_by(self, day: Day) -> [Event] { moves_in(@by(day)) }

pub spec fn moves_in(events: [Event]) -> [Event] {
  events.filter(event => event.change.value is :posting(_) | :separation(_))
}

// Whether an evacuation is listed between a tour's posting and the next move. Tours count from 0.
pub spec fn has_evacuation_in(past: [Event], tour_index: Int) -> Bool {
  any at, event in past {
    event.change.value is :evacuation(_) and moves_in(past[..at]).size == tour_index + 1
  }
}

// The extensions that are listed between a tour's posting and the next move.
pub spec fn extensions_in(past: [Event], tour_index: Int) -> [DatedExtension] {
  last = past.last() else return []
  earlier = past[..past.size - 1]
  if last.change.value is :extension(extension) and moves_in(earlier).size == tour_index + 1 {
    dated = DatedExtension { on: last.on.day_number(), until: extension.until.day_number() }
    extensions_in(earlier, tour_index) + [dated]
  } else {
    extensions_in(earlier, tour_index)
  }
}

pub spec fn have_same_extensions(one: [Event], other: [Event]) -> Bool {
  every tour_index in 0..moves_in(one).size {
    identical(extensions_in(one, tour_index), extensions_in(other, tour_index))
  }
}

// A history begins with a posting, and nothing follows a separation.
pub spec fn is_one_service(events: [Event]) -> Bool {
  every at, event in events {
    (at > 0 or event.change.value is :posting(_))
      and (at == events.size - 1 or event.change.value is not :separation(_))
  }
}

// Service runs from the first posting up to a separation.
pub spec fn Record.is_in_service(self, day: Day) -> Bool {
  (any event in @events {
    event.on.day_number() <= day and event.change.value is :posting(_)
  })
    and every event in @events {
      if event.change.value is :separation(_) { day < event.on.day_number() }
    }
}

// The place that a member's day belongs to.
pub spec fn Record.place(self, member: Member, day: Day) -> Place? {
  opaque

  place_after(@policy, @by(day), member)
}

// A home trip or temporary duty comes before an evacuation, and a dependent is only ever at the
// post.
pub spec fn place_after(policy: Policy, past: [Event], member: Member) -> Place? {
  post = post_after(past) else return none
  if member is :dependent(name) {
    return if lives_at_post(past, name) { place_in(policy, post, :posting) } else { none }
  }

  if is_on_trip(past, :employee) { return place_in(policy, policy.home, :home_trip) }
  if duty_after(past) is some(city) { return place_in(policy, city, :temporary_duty) }
  if haven_after(past) is some(city) { return place_in(policy, city, :evacuation) }
  place_in(policy, post, :posting)
}

spec fn place_in(policy: Policy, name: Name, reason: Reason) -> Place? {
  city = policy.city(name) else return none
  Place { city, reason }
}

pub spec fn post_after(past: [Event]) -> Name? {
  last = past.last() else return none
  match last.change.value {
    :posting(to) => to.city
    :separation(_) => none
    else => post_after(past[..past.size - 1])
  }
}

// The post that the last of a day's events leaves the employee with.
pub spec fn post_on(events: [Event], day: Int) -> Name? {
  post_after(events.filter(event => event.on.day_number() <= day))
}

pub spec fn duty_after(past: [Event]) -> Name? {
  last = past.last() else return none
  match last.change.value {
    :temporary_duty(to) => to.city
    :temporary_duty_end | :posting(_) | :separation(_) => none
    else => duty_after(past[..past.size - 1])
  }
}

pub spec fn haven_after(past: [Event]) -> Name? {
  last = past.last() else return none
  match last.change.value {
    :evacuation(to) => to.city
    :evacuation_end | :posting(_) | :separation(_) => none
    else => haven_after(past[..past.size - 1])
  }
}

// Besides its own end, a trip is ended by whatever else moves the traveller. But an evacuation
// doesn't end the employee's.
pub spec fn is_on_trip(past: [Event], member: Member) -> Bool {
  last = past.last() else return false
  was_on_trip = is_on_trip(past[..past.size - 1], member)
  match last.change.value {
    :home_trip(who) => was_on_trip or who.member() == member
    :home_trip_end(who) => was_on_trip and who.member() != member
    :departure(who) => was_on_trip and member != :dependent(who.name)
    :temporary_duty(_) => was_on_trip and member is not :employee
    :evacuation(_) => was_on_trip and member is :employee
    :posting(_) | :separation(_) => false
    :arrival(_) | :temporary_duty_end | :evacuation_end | :extension(_) => was_on_trip
  }
}

// Every trip that has begun is spent, however it ended.
pub spec fn trips_in(past: [Event], member: Member) -> Int {
  past.count(event => event.change.value is :home_trip(who) and who.member() == member)
}

pub spec fn without_trips_of(traveller: Member, events: [Event]) -> [Event] {
  events.filter(
    event => not (event.change.value is :home_trip(who) | :home_trip_end(who)
      and who.member() == traveller)
  )
}

pub spec fn lives_at_post(past: [Event], name: Name) -> Bool {
  has_moved_to_post(past, name) and not is_on_trip(past, :dependent(name))
}

// Only their own arrival moves a dependent to the post, and a home trip doesn't undo that.
pub spec fn has_moved_to_post(past: [Event], name: Name) -> Bool {
  last = past.last() else return false
  had_moved = has_moved_to_post(past[..past.size - 1], name)
  match last.change.value {
    :arrival(who) => had_moved or who.name == name
    :departure(who) => had_moved and who.name != name
    :posting(_) | :evacuation(_) | :separation(_) => false
    :temporary_duty(_) | :temporary_duty_end | :evacuation_end => had_moved
    :home_trip(_) | :home_trip_end(_) | :extension(_) => had_moved
  }
}

// A dependent's day counts only at the post that they moved to, and only if nothing has taken them
// or the employee's posting away from it since they arrived, other than a home trip that's over.
pub proof fn a_dependent_counts_only_at_the_post(recorded: Record, name: Name, day: Day) {
  spec past = recorded.by(day)

  claim if recorded.place(:dependent(name), day) is some(place) {
    place.city.name == post_after(past)
      and has_stayed(past, name)
      and not is_on_trip(past, :dependent(name))
  }

  arrived_and_stayed(past, name)
}

proof fn arrived_and_stayed(past: [Event], name: Name) {
  claim if has_moved_to_post(past, name) { has_stayed(past, name) }

  if past.size > 0 { arrived_and_stayed(past[..past.size - 1], name) }
}

spec fn has_stayed(past: [Event], name: Name) -> Bool {
  any arrived in 0..past.size {
    past[arrived].change.value is :arrival(who)
      and who.name == name
      and every later in arrived + 1..past.size {
        past[later].change.value is not :posting(_) | :evacuation(_) | :separation(_)
          and not (past[later].change.value is :departure(leaver) and leaver.name == name)
      }
  }
}

// Whether a history makes sense, and so has to be accepted.
pub spec fn is_valid(policy: Policy, employee: Employee) -> Bool {
  has_no_repeats(employee.dependents) and is_sound(employee.events, policy, employee.dependents)
}

// Each event made sense when it came.
pub spec fn is_sound(events: [Event], policy: Policy, dependents: [Name]) -> Bool {
  every at, event in events { can_follow(event, events[..at], policy, dependents) }
}

pub spec fn has_no_repeats(names: [Name]) -> Bool {
  every at, name in names { not names[..at].has(name) }
}

pub spec fn can_follow(event: Event, past: [Event], policy: Policy, dependents: [Name]) -> Bool {
  day = event.on.day_number()
  if past.last() is some(last) and day < last.on.day_number() { return false }
  fits_whereabouts(event, past, policy, dependents) and match event.change.value {
    :posting(to) => post_on(past, day - 1) != to.city and every above in past {
      if above.on.day_number() == day { above.change.value is not :posting(_) | :arrival(_) }
    }
    :home_trip(who) => has_earned(
      Record { policy, events: past },
      who.member(),
      day,
      trips_in(past, who.member()) + 1,
    )
    else => true
  }
}

// Whether an event makes sense, given where `past` leaves the family.
pub spec fn fits_whereabouts(
  event: Event,
  past: [Event],
  policy: Policy,
  dependents: [Name],
) -> Bool {
  opaque

  day = event.on.day_number()
  post = post_after(past)
    else return past.is_empty()
      and event.change.value is :posting(to)
      and is_graded(policy, to.city, day)

  match event.change.value {
    :posting(to) => to.city != post and is_graded(policy, to.city, day)
    :temporary_duty(to) => to.city != post and is_graded(policy, to.city, day)
    :evacuation(to) =>
      to.city != post and is_graded(policy, to.city, day) and duty_after(past) is none
    :temporary_duty_end => duty_after(past) is not none
    :evacuation_end => haven_after(past) is not none
    :arrival(who) => dependents.has(who.name)
      and not has_moved_to_post(past, who.name)
      and haven_after(past) is none
    :departure(who) => dependents.has(who.name) and has_moved_to_post(past, who.name)
    :separation(_) => true
    :home_trip(who) => post != policy.home
      and is_graded(policy, policy.home, day)
      and not is_on_trip(past, who.member())
      and match who.name {
        none => duty_after(past) is none
        some(name) => dependents.has(name) and lives_at_post(past, name)
      }
    :home_trip_end(who) => is_on_trip(past, who.member())
      and if who.name is some(name) { dependents.has(name) } else { true }
    :extension(extension) => post != policy.home and day < extension.until.day_number()
  }
}

// Whether the member's own days before `day` have earned that many trips.
pub spec fn has_earned(recorded: Record, member: Member, day: Day, trips: Int) -> Bool {
  opaque

  trips * recorded.policy.weighted_days_per_trip.units
    <= ledger.worth(recorded, member, Period.before(day), 0)
}

spec fn is_graded(policy: Policy, name: Name, day: Day) -> Bool {
  policy.city(name) is some(city) and city.grades.on(day) is not none
}
