// Where an employee stands on a given day.
part proofs/costs, proofs/extensions, proofs/rotation, proofs/standing, proofs/trips
part proofs/whereabouts

import json { Json }
import time { Date }
import ./assignment { Member, Reason }
import ./calendar { Day, DayCount, Months, Period }
import ./career { Career, Refusal, past_is_a_prefix }
import ./history { Employee, Event, Money }
import ./leave { Leave }
import ./ledger
import ./policy { Credit, Name, Policy }
import ./record { Record }
import ./relocation { Repayment }
import ./requests
import ./tours { DatedExtension, Move, Tour }

pub data Standing {
  name: Name,
  on: Date,
  service: Service,
  leave: Leave,
  dependents: List<DependentStanding>,
  repayments: List<Repayment>,
}

pub type Service = not_yet_posted | serving(CurrentTour) | separated

pub data CurrentTour {
  post: Name,
  since: Date,
  whereabouts: Whereabouts,
  rotation: Rotation?,  // There's none at home.
  repayable: Money,     // What choosing to leave today would cost.
  hardship_credit: Credit,
  may_request: List<Name>,
}

pub data Whereabouts { city: Name, grade: Name, reason: Reason }

// `days_left` is negative once the rotation is overdue.
pub data Rotation { due: Date, days_left: DayCount }

pub data DependentStanding { name: Name, is_at_post: Bool, is_on_home_trip: Bool, leave: Leave }

Standing is Json
Service is Json { tag = :member("status") }

// The standing on the morning of `on`: its events have happened, and the day isn't served yet. It
// fails with a `Refusal` if any of the history makes no sense, even a part after that day.
pub fn Standing.new(policy: Policy, employee: Employee, on: Date) -> Standing fails Refusal {
  spec recorded = Record(policy, employee)

  claim succeeds == record.is_valid(policy, employee)
  claim if fails refusal { refusal.is_first_fault_of(policy, employee) }
  claim if succeeds { result.name == employee.name and result.on == on }
  claim if succeeds { result.has_each_members_leave(recorded, employee.dependents) }
  claim if succeeds { result.service.follows(recorded, on) }
  claim if succeeds { result.lists_all_that_fell_due(recorded) }

  // An ordered move never creates a repayment, whether it's the move in or the move out, and nor
  // does a tour with an evacuation.
  claim if succeeds {
    every due in result.repayments { is_own_doing(due, recorded.by(on.day_number())) }
  }

  // Only the latest move can still be repayable, and only if the employee asked for it and hasn't
  // been evacuated since.
  claim if succeeds {
    result.service.owes_only_for_own_move(recorded.by(on.day_number()))
  }

  career = Career(policy, employee)
  today = on.day_number()
  price = policy.weighted_days_per_trip
  begun = tours.begun_by(career, today)
  Standing {
    name: employee.name,
    on,
    service: service(policy, career, begun, on),
    leave: leave.earned(career, :employee, today, price),
    dependents: employee.dependents.map(name => DependentStanding {
      name,
      is_at_post: career.place_on(:dependent(name), today) is not none,
      is_on_home_trip: career.is_on_trip(:dependent(name), today),
      leave: leave.earned(career, :dependent(name), today, price),
    }),
    repayments: relocation.repayments(begun, policy.repayment_months),
  }
}

// Someone whose post is the same as on the day before is on the same tour, and only an extension on
// that day changes their rotation date.
pub proof fn staying_never_restarts_a_tour(
  policy: Policy,
  employee: Employee,
  on: Date,
  next: Date,
) {
  require record.is_valid(policy, employee) and next.day_number() == on.day_number() + 1

  claim if Standing(policy, employee, on).service is :serving(earlier)
      and Standing(policy, employee, next).service is :serving(later)
      and later.post == earlier.post {
    later.since == earlier.since
      and (later.rotation?.due == earlier.rotation?.due
        or has_extension_on(employee.events, next.day_number()))
  }

  if Standing(policy, employee, on).service is :serving(earlier)
      and Standing(policy, employee, next).service is :serving(later) {
    spec tour_index = Record(policy, employee).moves_by(on.day_number()).size - 1
    extensions_stay(Career(policy, employee), on.day_number(), next.day_number(), tour_index)
    same_post_means_same_terms(policy, employee, earlier, on, later, next)
  }
}

// Until the next move, nothing raises what's repayable. So going back to a post never costs money.
pub proof fn only_a_move_raises_the_cost(policy: Policy, employee: Employee, on: Date, then: Date) {
  spec recorded = Record(policy, employee)

  require record.is_valid(policy, employee) and on.day_number() <= then.day_number()
  require identical(recorded.moves_by(on.day_number()), recorded.moves_by(then.day_number()))

  claim if Standing(policy, employee, on).service is :serving(earlier)
      and Standing(policy, employee, then).service is :serving(later) {
    later.repayable <= earlier.repayable
  }

  if Standing(policy, employee, on).service is :serving(earlier)
      and Standing(policy, employee, then).service is :serving(later) {
    spec tour_index = recorded.moves_by(on.day_number()).size - 1
    evacuations_stay(Career(policy, employee), on.day_number(), then.day_number(), tour_index)
    extensions_stay(Career(policy, employee), on.day_number(), then.day_number(), tour_index)
    same_move_costs_no_more(recorded, earlier, on, recorded, later, then)
  }
}

// Of two people with the same moves and extensions, one owes less for a move only if they were
// evacuated during the tour that it began.
pub proof fn an_evacuation_touches_only_its_tour(
  policy: Policy,
  one: Employee,
  other: Employee,
  on: Date,
) {
  spec past = Record(policy, one).by(on.day_number())

  require identical(Record(policy, other).moves_by(on.day_number()), record.moves_in(past))
  require record.have_same_extensions(past, Record(policy, other).by(on.day_number()))

  claim if Standing(policy, one, on) returns own and Standing(policy, other, on) returns others {
    own.owes_less_only_if_evacuated(others, past)
  }

  if Standing(policy, one, on) returns own and Standing(policy, other, on) returns others {
    same_moves_give_same_debts(Record(policy, one), own, Record(policy, other), others)
  }
}

// Two histories that differ only in one person's home trips give the same rotation date, the same
// debts, and the same trips for everyone else.
pub proof fn a_trip_touches_only_its_traveller(
  policy: Policy,
  one: Employee,
  other: Employee,
  traveller: Member,
  on: Date,
) {
  require identical(
    record.without_trips_of(traveller, one.events),
    record.without_trips_of(traveller, other.events),
  )

  claim if Standing(policy, one, on) returns own and Standing(policy, other, on) returns others {
    own.service.has_rotation_and_cost_of(others.service)
      and own.repayments == others.repayments
      and own.has_same_leave_except(traveller, others)
  }

  if Standing(policy, one, on) returns own and Standing(policy, other, on) returns others {
    spec first = Record(policy, one)
    spec second = Record(policy, other)
    trips_leave_the_tours(first, second, traveller, on.day_number())
    same_tours_give_same_terms(first, own.service, second, others.service, on)
    same_tours_give_same_bills(first, own, second, others)
    others_leave_stays(first, second, traveller, on.day_number())
  }
}

// For the rest of an extended tour, rotation isn't due before the agreed date.
pub proof fn an_agreed_date_is_kept(policy: Policy, employee: Employee, at: Int, on: Date) {
  require is_in_current_tour(employee.events, at, on.day_number())

  claim if employee.events[at].change.value is :extension(extension)
      and Standing(policy, employee, on) returns found {
    found.service.rotation_day() is some(due) and extension.until.day_number() <= due
  }

  if Standing(policy, employee, on) returns found {
    current_tour_keeps_date(Career(policy, employee), employee.dependents, at, found.service, on)
  }
}

// Adding an extension to a history never brings rotation forward. It changes no rotation date
// before its own day, or in another tour.
pub proof fn an_extension_only_delays_its_tour(
  policy: Policy,
  plain: Employee,
  extended: Employee,
  at: Int,
  on: Date,
) {
  spec events = extended.events

  require 0 <= at < events.size and events[at].change.value is :extension(_)
  require identical(plain.events, events[..at] + events[at + 1..])

  claim if Standing(policy, plain, on) returns own
      and Standing(policy, extended, on) returns others {
    own.service.rotates_no_later_than(others.service)
      and (own.service.rotation_day() == others.service.rotation_day()
        or is_in_current_tour(events, at, on.day_number()))
  }

  if Standing(policy, plain, on) returns own and Standing(policy, extended, on) returns others {
    spec first = Record(policy, plain)
    spec second = Record(policy, extended)
    past_with_extension(first, second, at, on.day_number())

    // With the same extensions, neither date comes before the other.
    same_moves_rotate_in_order(first, own.service, second, others.service, on)
    same_moves_rotate_in_order(second, others.service, first, own.service, on)
  }
}

// Nobody is shown on duty in a city that an evacuation may have taken them out of.
pub proof fn an_evacuee_is_never_left_on_duty(policy: Policy, employee: Employee, on: Date) {
  spec past = Record(policy, employee).by(on.day_number())

  claim if Standing(policy, employee, on) returns found
      and found.service is :serving(current)
      and current.whereabouts.reason is :temporary_duty {
    was_sent_since_any_evacuation(past, current.whereabouts.city)
  }

  if Standing(policy, employee, on) returns _ {
    past_is_sound(policy, employee, Career(policy, employee), on.day_number())
    duty_follows_every_evacuation(past, policy, employee.dependents)
  }
}

// Nobody repays a move to a post that another posting replaced on the same day.
pub proof fn a_replaced_posting_is_never_repaid(policy: Policy, employee: Employee, on: Date) {
  spec moves = Record(policy, employee).moves_by(on.day_number())

  claim if Standing(policy, employee, on) returns found {
    every due in found.repayments { is_for_a_posting_that_stood(due, moves) }
  }

  if Standing(policy, employee, on) returns _ {
    past_is_sound(policy, employee, Career(policy, employee), on.day_number())
    postings_are_days_apart(
      Record(policy, employee).by(on.day_number()),
      policy,
      employee.dependents,
    )
  }
}

// On the day of their arrival, a dependent is at the post or on a trip from it, unless a departure,
// an evacuation or a separation has taken them away again. So a posting never undoes an arrival.
pub proof fn an_arrival_holds_on_its_day(policy: Policy, employee: Employee, at: Int, on: Date) {
  spec past = Record(policy, employee).by(on.day_number())

  require 0 <= at < past.size and past[at].on == on

  claim if past[at].change.value is :arrival(who)
      and not is_taken_away_after(at, who.name, past)
      and Standing(policy, employee, on) returns found {
    any dependent in found.dependents {
      dependent.name == who.name and (dependent.is_at_post or dependent.is_on_home_trip)
    }
  }

  if past[at].change.value is :arrival(who) and Standing(policy, employee, on) returns _ {
    past_is_sound(policy, employee, Career(policy, employee), on.day_number())
    post_is_known(past, policy, employee.dependents)
    arrival_outlasts_its_day(past, at, who.name, policy, employee.dependents)
  }
}

fn service(policy: Policy, career: Career, begun: [Tour], on: Date) -> Service {
  spec past = career.record().by(on.day_number())

  proved require identical(career.record().policy, policy)
    and tours.are_tours_of(begun, policy, past)

  claim result.follows(career.record(), on) and result.owes_only_for_own_move(past)

  proof last_move_decides(career, on.day_number())
  match begun.last() {
    none => :not_yet_posted
    some(tour) if tour.end is none => :serving(current_tour(policy, career, tour, on))
    some(_) => :separated
  }
}

fn current_tour(policy: Policy, career: Career, tour: Tour, on: Date) -> CurrentTour {
  proved require identical(career.record().policy, policy)
  proved require career.record().is_in_service(on.day_number())
  proved require tour.start.on.day_number() <= on.day_number()

  claim result.has_terms_of(tour, policy, on.day_number())
  claim result.has_whereabouts_of(career.record(), on.day_number())
  claim result.has_requests_of(career.record(), on)
  claim 0 <= result.repayable <= if tour.start.initiator is :employee { tour.cost } else { 0 }

  today = on.day_number()
  place = career.place_on(:employee, today) else never
  grade = place.city.grades.on(today) else never
  credit = requests.hardship_credit(career, on, policy.credit_months)
  CurrentTour {
    post: tour.post.name,
    since: tour.start.on,
    whereabouts: Whereabouts { city: place.city.name, grade: grade.name, reason: place.reason },
    rotation: tour.due_day_with_all_extensions()
      .map(due => Rotation { due: Date.from_day_number(due), days_left: due - today }),
    repayable: relocation.repayable(tour, today, policy.repayment_months),
    hardship_credit: credit,
    may_request: requests.open_grades(policy, credit).map(open => open.name),
  }
}

// Each member of the family is listed, with what their own days have earned.
spec fn Standing.has_each_members_leave(self, recorded: Record, dependents: [Name]) -> Bool {
  today = @on.day_number()
  price = recorded.policy.weighted_days_per_trip
  @leave.is_earned_by(:employee, recorded, today, price)
    and @leave.trips_left >= 0
    and @dependents.size == dependents.size
    and every at, dependent in @dependents {
      dependent.name == dependents[at]
        and dependent.is_at_post == (recorded.place(:dependent(dependent.name), today) is not none)
        and dependent.is_on_home_trip
          == record.is_on_trip(recorded.by(today), :dependent(dependent.name))
        and dependent.leave.is_earned_by(:dependent(dependent.name), recorded, today, price)
        and dependent.leave.trips_left >= 0
    }
}

// Someone in service is on the tour that their latest move began.
spec fn Service.follows(self, recorded: Record, on: Date) -> Bool {
  opaque

  today = on.day_number()
  moves = recorded.moves_by(today)
  latest = moves.last() else return self is :not_yet_posted
  if latest.change.value is :separation(_) { return self is :separated }
  self is :serving(current)
    and current.has_whereabouts_of(recorded, today)
    and current.has_requests_of(recorded, on)
    and any tour: Tour {
      tour.is_begun_by(latest, recorded.policy)
        and tour.was_evacuated == record.has_evacuation_in(recorded.by(today), moves.size - 1)
        and identical(tour.extensions, record.extensions_in(recorded.by(today), moves.size - 1))
        and current.has_terms_of(tour, recorded.policy, today)
    }
}

spec fn CurrentTour.has_terms_of(self, tour: Tour, policy: Policy, today: Day) -> Bool {
  @post == tour.post.name
    and @since == tour.start.on
    and @repayable.units == relocation.cents_owed(tour, today, policy.repayment_months)
    and (@rotation is none) == tour.post.is_home
    and if @rotation is some(rotation) {
      tour.falls_due_on(rotation.due.day_number())
        and rotation.days_left == rotation.due.day_number() - today
    } else {
      true
    }
}

spec fn CurrentTour.has_whereabouts_of(self, recorded: Record, today: Day) -> Bool {
  recorded.place(:employee, today) is some(place)
    and place.city.grades.on(today) is some(grade)
    and @whereabouts.city == place.city.name
    and @whereabouts.grade == grade.name
    and @whereabouts.reason == place.reason
}

spec fn CurrentTour.has_requests_of(self, recorded: Record, on: Date) -> Bool {
  open = recorded.policy.grades.filter(grade => grade.terms.credit_to_request <= @hardship_credit)
  @hardship_credit.units == requests.credit_units(recorded, on, recorded.policy.credit_months)
    and @may_request == open.map(grade => grade.name)
    and not @may_request.is_empty()
}

// Each tour that made something due has one repayment, for just that amount, and there are no
// others.
spec fn Standing.lists_all_that_fell_due(self, recorded: Record) -> Bool {
  any begun: List<Tour> {
    tours.are_tours_of(begun, recorded.policy, recorded.by(@on.day_number()))
      and relocation.are_bills_for(@repayments, begun, recorded.policy.repayment_months)
  }
}

// The employee asked for a move to that post, which cost at least as much, and the very next move
// was their own choice to leave it on that day, with no evacuation in between.
spec fn is_own_doing(due: Repayment, past: [Event]) -> Bool {
  moves = record.moves_in(past)
  any at in 0..moves.size - 1 {
    moves[at].change.value is :posting(posting)
      and posting.initiator is :employee
      and posting.city == due.post
      and 0 < due.amount <= posting.cost
      and tours.is_move(moves[at + 1], Move { on: due.on, initiator: :employee })
      and not record.has_evacuation_in(past, at)
  }
}

spec fn Standing.owes_less_only_if_evacuated(self, other: Standing, past: [Event]) -> Bool {
  has_less_repayable = @service is :serving(own)
    and other.service is :serving(others)
    and own.repayable < others.repayable
  (not has_less_repayable or record.has_evacuation_in(past, record.moves_in(past).size - 1))
    and every due in other.repayments {
      @repayments.has(due) or is_for_an_evacuated_tour(due, past)
    }
}

spec fn is_for_an_evacuated_tour(due: Repayment, past: [Event]) -> Bool {
  moves = record.moves_in(past)
  any at in 0..moves.size - 1 {
    moves[at].change.value is :posting(posting)
      and posting.city == due.post
      and moves[at + 1].on == due.on
      and record.has_evacuation_in(past, at)
  }
}

spec fn Service.owes_only_for_own_move(self, past: [Event]) -> Bool {
  :serving(current) = self else return true
  moves = record.moves_in(past)
  moves.last() is some(move)
    and move.change.value is :posting(posting)
    and 0 <= current.repayable <= if posting.initiator is :employee { posting.cost } else { 0 }
    and (current.repayable == 0 or not record.has_evacuation_in(past, moves.size - 1))
}

// The employee left that post on a later day than they were posted to it, or left the service.
spec fn is_for_a_posting_that_stood(due: Repayment, moves: [Event]) -> Bool {
  any at in 0..moves.size - 1 {
    moves[at].change.value is :posting(posting)
      and posting.city == due.post
      and moves[at + 1].on == due.on
      and (moves[at].on.day_number() < due.on.day_number()
        or moves[at + 1].change.value is :separation(_))
  }
}

spec fn is_taken_away_after(at: Int, name: Name, past: [Event]) -> Bool {
  any later, event in past {
    at < later
      and (event.change.value is :evacuation(_) | :separation(_)
        or (event.change.value is :departure(who) and who.name == name))
  }
}

spec fn was_sent_since_any_evacuation(past: [Event], city: Name) -> Bool {
  any sent in 0..past.size {
    past[sent].change.value is :temporary_duty(to)
      and to.city == city
      and every later in sent + 1..past.size { past[later].change.value is not :evacuation(_) }
  }
}

spec fn has_extension_on(events: [Event], day: Day) -> Bool {
  any event in events {
    event.on.day_number() == day and event.change.value is :extension(_)
  }
}

// The event has happened by that morning, and no move has followed it.
spec fn is_in_current_tour(events: [Event], at: Int, today: Day) -> Bool {
  0 <= at < events.size
    and events[at].on.day_number() <= today
    and every later in at + 1..events.size {
      if events[later].change.value is :posting(_) | :separation(_) {
        today < events[later].on.day_number()
      }
    }
}

spec fn Service.rotation_day(self) -> Day? {
  :serving(current) = self else return none
  rotation = current.rotation else return none
  rotation.due.day_number()
}

spec fn Service.rotates_no_later_than(self, other: Service) -> Bool {
  due = @rotation_day() else return other.rotation_day() is none
  other.rotation_day() is some(other_due) and due <= other_due
}

spec fn Service.has_rotation_and_cost_of(self, other: Service) -> Bool {
  :serving(own) = self else return self == other
  other is :serving(others)
    and own.rotation == others.rotation
    and own.repayable == others.repayable
}

spec fn Standing.has_same_leave_except(self, traveller: Member, other: Standing) -> Bool {
  (traveller is :employee or @leave == other.leave) and every own in @dependents {
    every others in other.dependents {
      if own.name == others.name and traveller != :dependent(own.name) { own.leave == others.leave }
    }
  }
}
