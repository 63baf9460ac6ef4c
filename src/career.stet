// Folds an employee's events into where each member of the family was on each day.
part proofs/career

import time { Date }
import ./assignment { Assignment, Conflict, Member, Place }
import ./calendar { Day }
import ./history { Change, Employee, Event }
import ./leave { Balance }
import ./policy { City, Name, Policy, WeightedDays }
import ./record { Record }
import ./timeline { Timeline }

pub type Status = not_yet_posted | serving(Assignment) | separated

// A history that has been checked against a policy. Each event has one status, at the same index
// and from the same day.
pub type Career {
  pub readonly events: List<Event>,
  pub readonly statuses: Timeline<Status>,
  policy: ProofOnly<Policy>,
}
  // Nobody is ever in a city that has no grade yet.
  claim every entry in @statuses.entries { entry.value.is_graded_by(entry.from) }
  claim follows_events(@statuses, @policy, @events)
  claim record.is_one_service(@events)
  claim leave.is_never_overdrawn(Record { policy: @policy, events: @events })

pub spec fn Career.record(self) -> Record { Record { policy: @policy, events: @events } }

pub type Problem =
  | unknown_city(Text)
  | ungraded_city(Text)
  | unknown_dependent(Text)
  | out_of_order
  | not_yet_posted
  | separated
  | same_day_return
  | second_posting
  | posting_after_arrival
  | conflict(Conflict)
  | unearned_trip(short_by: WeightedDays)
  | expired_extension

Problem is Shown {
  fn text(self) -> Text {
    match self {
      :unknown_city(name) => "{name} isn't among the policy's cities"
      :ungraded_city(name) => "{name} has no grade yet on that day"
      :unknown_dependent(name) => "{name} isn't among the employee's dependents"
      :out_of_order => "it's dated before the event above it"
      :not_yet_posted => "a history has to begin with a posting"
      :separated => "the employee has already left the service"
      :same_day_return => "that city was the employee's post on the day before"
      :second_posting => "there's already a posting on that day"
      :posting_after_arrival => "an arrival is listed above it on that day"
      :conflict(conflict) => conflict.message
      :unearned_trip(short_by) =>
        "the traveller has no trip left, and is {short_by} weighted days short"
      :expired_extension => "an extension's until has to be after its own day"
    }
  }
}

// Events are numbered from 1.
pub type Refusal = repeated_dependent(Text) | bad_event(number: Int, on: Date, Problem)

Refusal is Shown {
  fn text(self) -> Text {
    match self {
      :repeated_dependent(name) => "{name} is listed twice as a dependent"
      :bad_event(number, on, problem) => "event {number}, on {on}: {problem}"
    }
  }
}

pub fn Career.new(policy: Policy, employee: Employee) -> Career {
  claim succeeds == record.is_valid(policy, employee)
  claim if fails refusal { refusal.is_first_fault_of(policy, employee) }
  claim if succeeds { identical(result.record(), Record(policy, employee)) }

  var dependents = Set<Name>()
  for name in employee.dependents {
    if not dependents.add(name) { fail Refusal.repeated_dependent(name) }
  }

  proof same_names_allow_same_events(
    dependents.keys(),
    employee.dependents,
    employee.events,
    policy,
  )
  replay(policy, dependents, employee.events)
}

// The place that a member's day belongs to. There's none outside the employee's service, or for a
// dependent who doesn't live at the post.
pub fn Career.place_on(self, member: Member, day: Day) -> Place? {
  claim identical(result, @record().place(member, day))

  // No day of service is left without a place, and no other day has one.
  claim if member is :employee { (result is not none) == @record().is_in_service(day) }

  proof status_on(self, day)
  proof serving_on(self, day)
  (try @statuses.on(day)).place_of(member)
}

pub fn Career.is_on_trip(self, member: Member, day: Day) -> Bool {
  claim result == record.is_on_trip(@record().by(day), member)

  proof status_on(self, day)
  @statuses.on(day) is some(:serving(assignment)) and assignment.is_on_trip(member)
}

pub fn Status.place_of(self, member: Member) -> Place? {
  if self is :serving(assignment) { assignment.place_of(member) } else { none }
}

fn replay(policy: Policy, dependents: Set<Name>, events: [Event]) -> Career {
  claim succeeds == record.is_sound(events, policy, dependents.keys())
  claim if fails refusal {
    refusal is :bad_event(number, on, _)
      and is_first_bad_event(number, on, events, policy, dependents.keys())
  }

  claim if succeeds { identical(result.record(), Record { policy, events }) }

  var career = Career { events: [], statuses: Timeline.new(), policy: proof_only(policy) }
  var balances = Map<Member, Balance>()
  for at, event in events {
    invariant identical(career.policy, policy) and identical(career.events, events[..at])
    invariant leave.are_balances_of(balances, career.record())
    invariant every done in 0..at {
      record.can_follow(events[done], events[..done], policy, dependents.keys())
    }

    career.add(event, policy, dependents, edit balances) catch failure {
      problem = match failure {
        Problem(found) => found
        Conflict(conflict) => Problem.conflict(conflict)
      }

      fail Refusal.bad_event(at + 1, event.on, problem)
    }
  }

  career
}

// The first check that fails gives the reason, so a user would notice a change in their order. The
// date comes first, then whether the event can happen, and last whether a trip has been earned.
fn Career.add(
  edit self,
  event: Event,
  policy: Policy,
  dependents: Set<Name>,
  edit balances: Map<Member, Balance>,
) {
  proved require identical(@policy, policy) and leave.are_balances_of(balances, @record())

  claim succeeds == record.can_follow(event, old @events, policy, dependents.keys())
  claim if succeeds {
    identical(@events, old @events + [event])
      and identical(@policy, policy)
      and leave.are_balances_of(balances, @record())
  }

  day = event.on.day_number()
  if @statuses.changes_after(day) { fail Problem.out_of_order }

  proof next_status(self, event, policy, dependents)
  status = @status_after(event, policy, dependents)
  prove status.is_graded_by(day) and status.follows(policy, @events + [event])

  if event.change.value is :home_trip(who) {
    traveller = who.member()
    balance = balances.get(traveller) else Balance {}
    balances[traveller] = balance.after_trip(self, traveller, day, policy.weighted_days_per_trip)
  }

  spec extended = Record { policy, events: @events + [event] }
  proof leave.balances_stay(old balances, balances, @record(), event, extended)
  proof leave.stays_in_credit(@record(), event, extended)
  @events.push(event)
  @statuses.change(day, status)
}

// Where the event leaves the family. Every `Conflict` is left to `Assignment`.
fn Career.status_after(self, event: Event, policy: Policy, dependents: Set<Name>) -> Status {
  proved require not @statuses.changes_after(event.on.day_number())

  claim if succeeds { result.is_graded_by(event.on.day_number()) }

  day = event.on.day_number()
  var assignment = match @statuses.entries.last()?.value else Status.not_yet_posted {
    :serving(current) => current
    :separated => fail Problem.separated
    :not_yet_posted => {
      :posting(first) = event.change.value else fail Problem.not_yet_posted
      return :serving(Assignment(graded_city(policy, first.city, day)))
    }
  }

  if event.dependent() is some(name) and not dependents.has(name) {
    fail Problem.unknown_dependent(name)
  }

  match event.change.value {
    :posting(to) => @repost(edit assignment, to.city, day, policy)
    :temporary_duty(to) => assignment.start_duty(graded_city(policy, to.city, day))
    :temporary_duty_end => assignment.end_duty()
    :evacuation(to) => assignment.evacuate(graded_city(policy, to.city, day))
    :evacuation_end => assignment.end_evacuation()
    :arrival(who) => assignment.arrive(who.name)
    :departure(who) => assignment.depart(who.name)
    :separation(_) => return :separated
    :home_trip(who) => assignment.start_trip(who.member(), graded_city(policy, policy.home, day))
    :home_trip_end(who) => assignment.end_trip(who.member())
    :extension(extension) => {
      assignment.check_extension()
      if extension.until.day_number() <= day { fail Problem.expired_extension }
    }
  }

  :serving(assignment)
}

// Posts a serving employee to `city`. These are all the checks that are a posting's own, in the
// order of their reasons: its city, then a posting above it on its day, and then an arrival.
fn Career.repost(self, edit assignment: Assignment, city: Name, day: Day, policy: Policy) {
  assignment.change_post(graded_city(policy, city, day))

  // The posting above would be a tour of no days, whose whole cost could fall due. And going away
  // and back on one day would start a tour's limit again.
  above = @events_since(day)
  if above.any(other => other.change.value is :posting(_)) {
    fail @second_posting_reason(city, day)
  }

  // The arrival would count for the old post, and end at once.
  if above.any(other => other.change.value is :arrival(_)) { fail Problem.posting_after_arrival }
}

// A second posting on one day is always refused. This only chooses the words.
fn Career.second_posting_reason(self, city: Name, day: Day) -> Problem {
  is_return = Day.of(day - 1) is some(day_before)
    and @statuses.on(day_before) is some(:serving(assignment))
    and assignment.post.name == city
  if is_return { :same_day_return } else { :second_posting }
}

// The events are in date order, so these are the last ones.
fn Career.events_since(self, day: Day) -> [Event] {
  claim every event in result { day <= event.on.day_number() and @events.has(event) }
  claim every event in @events {
    if day <= event.on.day_number() { result.has(event) }
  }

  @events[@events.partition_point(event => event.on.day_number() < day)..]
}

fn graded_city(policy: Policy, name: Name, day: Day) -> Frozen<City> {
  city = policy.city(name) else fail Problem.unknown_city(name)
  if not city.grades.has_begun(day) { fail Problem.ungraded_city(name) }
  city
}

pub spec fn Status.is_graded_by(self, day: Day) -> Bool {
  if self is :serving(assignment) { assignment.is_graded_by(day) } else { true }
}

// A refusal never sends the personnel team to mend the wrong dependent or the wrong event.
internal spec fn Refusal.is_first_fault_of(self, policy: Policy, employee: Employee) -> Bool {
  names = employee.dependents
  match self {
    :repeated_dependent(repeated) => any at, name in names {
      name == repeated and names[..at].has(name) and record.has_no_repeats(names[..at])
    }
    :bad_event(number, on, _) => is_first_bad_event(number, on, employee.events, policy, names)
  }
}

spec fn is_first_bad_event(
  number: Int,
  on: Date,
  events: [Event],
  policy: Policy,
  dependents: [Name],
) -> Bool {
  bad = number - 1
  0 <= bad < events.size
    and events[bad].on == on
    and not record.can_follow(events[bad], events[..bad], policy, dependents)
    and every at in 0..bad {
      record.can_follow(events[at], events[..at], policy, dependents)
    }
}
