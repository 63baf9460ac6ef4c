// Compares the library with a clerk who lives through a career one day at a time, and calls none of
// its rules.
import time { Date }
import ./assignment { Reason }
import ./career { Refusal }
import ./history {
  Change, Dependent, Destination, Employee, Event, Extension, Initiator, Money, Posting, Separation,
  Traveller,
}
import ./leave { Leave }
import ./policy { Draft, GradeTerms, Policy, WeightedDays }
import ./relocation { Repayment }
import ./samples { date }
import ./standing { CurrentTour, DependentStanding, Rotation, Service, Standing, Whereabouts }
import ./statement { DependentStays, Statement, Stay }

// Terms are short, so that a few steps reach them. Weights and credit are in hundredths.
table Level | weight: Int | months: Int | credit: Int {
  easy      | 100         | 4           | 1500
  fair      | 135         | 2           | 300
  hard      | 200         | 1           | 0
}

table Town | first_level: Level {
  home     | :fair
  lima     | :easy
  suva     | :fair
  dili     | :hard
}

type Child = ben | cleo

const trip_price = 4550
const repayment_months = 3
const credit_months = 2

type Gap = Int where 0 <= it <= 45
data Regrading { day: u8, town: Town, level: Level }
data Step { action: Action, then_wait: Gap }

type Action =
  | post(Town, Initiator, cents: u16)
  | send(Town)
  | recall
  | evacuate(Town)
  | reopen
  | arrive(Child)
  | depart(Child)
  | separate(Initiator)
  | go_home(Child?)
  | come_back(Child?)
  | extend(days_ahead: i8)

type Clerk {
  regradings: List<Regrading>,
  today: Date,
  since: Date,
  post: Town,
  yesterdays_post: Town? = none,
  last_arrival: Date? = none,
  bond_cents: Int = 0,
  agreed_dates: List<Date> = [],
  duty: Town? = none,
  haven: Town? = none,
  has_left: Bool = false,
  is_on_trip: Bool = false,
  family: List<Child> = [],
  children_on_trips: List<Child> = [],
  own_time: Int = 0,
  child_time: [Int; 2] = [0, 0],
  own_trips: Int = 0,
  child_trips: [Int; 2] = [0, 0],
  own_stays: List<Stay> = [],
  child_stays: [List<Stay>; 2] = [[], []],
  bonuses: List<(Date, Int)> = [],
  repayments: List<Repayment> = [],
}

const opening = date("2023-12-30")

fn days_after(from: Date, days: Int) -> Date { from.plus_days(days) else panic("a near date") }

fn months_after(from: Date, months: Int) -> Date {
  from.plus_months(months) else panic("a near date")
}

fn Clerk.level(self, town: Town, on: Date) -> Level {
  passed = time.days_between(opening, on)
  @regradings.last_where(change => change.town == town and change.day <= passed)?.level
    else town.first_level
}

fn Clerk.location(self) -> Town {
  if @is_on_trip { :home } else { @duty else @haven else @post }
}

fn Clerk.reason(self) -> Reason {
  if @is_on_trip {
    :home_trip
  } else if @duty is not none {
    :temporary_duty
  } else if @haven is not none {
    :evacuation
  } else {
    :posting
  }
}

fn Clerk.today_in(self, town: Town, reason: Reason) -> Stay {
  level = @level(town, @today)
  Stay {
    first: @today,
    last: @today,
    days: 1,
    city: town.name,
    reason,
    grade: level.name,
    weighted_days: WeightedDays.units(if town == :home { 0 } else { level.weight }),
  }
}

// A day goes on yesterday's row if it's just like yesterday.
fn write_down(edit stays: List<Stay>, take day: Stay) {
  if edit stays.last() is some(row)
      and days_after(row.last, 1) == day.first
      and (row.city, row.reason, row.grade) == (day.city, day.reason, day.grade) {
    row.last = day.last
    row.days += 1
    row.weighted_days += day.weighted_days
  } else {
    stays.push(day)
  }
}

fn Clerk.live_one_day(edit self) {
  own_day = @today_in(@location(), @reason())
  day_at_post = @today_in(@post, :posting)
  if not @has_left { write_down(edit @own_stays, own_day) }
  for child in @family { write_down(edit @child_stays[Int(child)], day_at_post) }

  if not @has_left and @location() != :home {
    weight = @level(@location(), @today).weight
    @own_time += weight
    @bonuses.push((@today, weight - 100))
  }

  if @post != :home {
    for child in @family { @child_time[Int(child)] += @level(@post, @today).weight }
  }

  // Nothing was repayable today, and staying longer never raises the amount.
  if @rotation() is some(rotation) and rotation.days_left <= 0 { @bond_cents = 0 }

  @yesterdays_post = @post
  @today = days_after(@today, 1)
}

fn Clerk.rotation(self) -> Rotation? {
  if @post == :home { return none }
  var due = @since
  while due < months_after(@since, @level(@post, due).months) { due = days_after(due, 1) }
  while @agreed_dates.any(until => due < until) { due = days_after(due, 1) }
  Rotation { due, days_left: time.days_between(@today, due) }
}

fn Clerk.repayable(self) -> Money {
  var months = repayment_months
  if @post != :home { months = min(months, @level(@post, @since).months) }
  end = months_after(@since, months)
  if @today >= end or (@rotation() is some(rotation) and rotation.days_left <= 0) { return 0 }
  Money.units(@bond_cents * time.days_between(@today, end) / time.days_between(@since, end))
}

fn Clerk.close_tour(edit self, initiator: Initiator) {
  amount = @repayable()
  if initiator == :employee and amount > 0 {
    @repayments.push(Repayment { on: @today, post: @post.name, amount })
  }

  @family = []
  @children_on_trips = []
  @is_on_trip = false
  @duty = none
  @haven = none
  @agreed_dates = []
}

fn Clerk.accepts(self, action: Action) -> Bool {
  if @has_left { return false }
  match action {
    :post(town, _, _) =>
      town != @post and @yesterdays_post != town and @since != @today and @last_arrival != @today
    :send(town) => town != @post
    :evacuate(town) => town != @post and @duty is none
    :recall => @duty is not none
    :reopen => @haven is not none
    :arrive(child) =>
      @haven is none and not @family.has(child) and not @children_on_trips.has(child)
    :depart(child) => @family.has(child) or @children_on_trips.has(child)
    :separate(_) => true
    :go_home(_) if @post == :home => false
    :go_home(none) => not @is_on_trip and @duty is none
    :go_home(some(child)) => @family.has(child)
    :come_back(none) => @is_on_trip
    :come_back(some(child)) => @children_on_trips.has(child)
    :extend(days_ahead) => @post != :home and days_ahead > 0
  }
}

// How far the traveller is from having a trip left, in hundredths. It's 0 if they have one.
fn Clerk.shortfall(self, action: Action) -> Int {
  (served, taken) = match action {
    :go_home(none) => (@own_time, @own_trips)
    :go_home(some(child)) => (@child_time[Int(child)], @child_trips[Int(child)])
    else => return 0
  }

  if served / trip_price > taken { 0 } else { trip_price - served % trip_price }
}

fn Clerk.apply(edit self, action: Action) {
  match action {
    :post(town, initiator, cents) => {
      @close_tour(initiator)
      @post = town
      @since = @today
      @bond_cents = if initiator == :employee { cents } else { 0 }
    }
    :send(town) => {
      @duty = town
      @is_on_trip = false
    }
    :recall => @duty = none
    :evacuate(town) => {
      @haven = town
      @bond_cents = 0
      @family = []
      @children_on_trips = []
    }
    :reopen => @haven = none
    :arrive(child) => {
      @family.push(child)
      @last_arrival = @today
    }
    :depart(child) => {
      @family.retain(other => other != child)
      @children_on_trips.retain(other => other != child)
    }
    :separate(initiator) => {
      @close_tour(initiator)
      @has_left = true
    }
    :go_home(none) => {
      @is_on_trip = true
      @own_trips += 1
    }
    :go_home(some(child)) => {
      @family.retain(other => other != child)
      @children_on_trips.push(child)
      @child_trips[Int(child)] += 1
    }
    :come_back(none) => @is_on_trip = false
    :come_back(some(child)) => {
      @children_on_trips.retain(other => other != child)
      @family.push(child)
    }
    :extend(days_ahead) => @agreed_dates.push(days_after(@today, days_ahead))
  }
}

fn leave_for(hundredths: Int, trips_taken: Int) -> Leave {
  Leave {
    weighted_days: WeightedDays.units(hundredths),
    trips_earned: hundredths / trip_price,
    trips_taken,
    trips_left: hundredths / trip_price - trips_taken,
    toward_next_trip: WeightedDays.units(hundredths % trip_price),
  }
}

fn Clerk.service(self) -> Service {
  if @has_left { return :separated }
  oldest = months_after(@today, -credit_months)
  credit = @bonuses.sum(((on, bonus)) => if on >= oldest { bonus } else { 0 })
  :serving(CurrentTour {
    post: @post.name,
    since: @since,
    whereabouts: Whereabouts {
      city: @location().name,
      grade: @level(@location(), @today).name,
      reason: @reason(),
    },
    rotation: @rotation(),
    repayable: @repayable(),
    hardship_credit: WeightedDays.units(credit),
    may_request: Level.all.filter(level => level.credit <= credit).map(level => level.name),
  })
}

fn Clerk.standing(self) -> Standing {
  Standing {
    name: "Ana",
    on: @today,
    service: @service(),
    leave: leave_for(@own_time, @own_trips),
    dependents: Child.all.map(child => DependentStanding {
      name: child.name,
      is_at_post: @family.has(child),
      is_on_home_trip: @children_on_trips.has(child),
      leave: leave_for(@child_time[Int(child)], @child_trips[Int(child)]),
    }),
    repayments: @repayments,
  }
}

fn Clerk.statement(self) -> Statement {
  Statement {
    name: "Ana",
    stays: @own_stays,
    dependents: Child.all.map(child => DependentStays {
      name: child.name,
      stays: @child_stays[Int(child)],
    }),
  }
}

fn policy_for(regradings: [Regrading]) -> Policy {
  var draft = Draft {
    home: "home",
    weighted_days_per_trip: WeightedDays.units(trip_price),
    repayment_months,
    credit_months,
    grades: Map(),
    cities: Map(),
  }

  for level in Level.all {
    draft.grades[level.name] = GradeTerms {
      weight: WeightedDays.units(level.weight),
      tour_months: level.months,
      credit_to_request: WeightedDays.units(level.credit),
    }
  }

  for change in Town.all.map(town => Regrading { day: 0, town, level: town.first_level })
      + regradings {
    edit gradings = draft.cities.get_or_insert(change.town.name, Map())
    gradings[days_after(opening, change.day)] = change.level.name
  }

  Policy(draft)
}

fn Action.change(self, on: Date) -> Change {
  match self {
    :post(town, initiator, cents) =>
      :posting(Posting { city: town.name, initiator, cost: Money.units(cents) })
    :send(town) => :temporary_duty(Destination { city: town.name })
    :recall => :temporary_duty_end
    :evacuate(town) => :evacuation(Destination { city: town.name })
    :reopen => :evacuation_end
    :arrive(child) => :arrival(Dependent { name: child.name })
    :depart(child) => :departure(Dependent { name: child.name })
    :separate(initiator) => :separation(Separation { initiator })
    :go_home(who) => :home_trip(traveller(who))
    :come_back(who) => :home_trip_end(traveller(who))
    :extend(days_ahead) => :extension(Extension { until: days_after(on, days_ahead) })
  }
}

fn traveller(who: Child?) -> Traveller {
  if who is some(child) { Traveller { name: child.name } } else { Traveller {} }
}

fn ana(take events: List<Event>) -> Employee {
  Employee { name: "Ana", dependents: ["ben", "cleo"], events }
}

fn refusal_of(policy: Policy, employee: Employee) -> Refusal? {
  _ = Standing(policy, employee, opening) catch refusal { return refusal }
  none
}

// Checks that both refuse the same steps, and agree on the standing and the statement on every day.
// The library is given the whole history, so this also shows that later events don't change an
// earlier answer.
fn compare(first_post: Town, steps: [Step], regradings: [Regrading]) {
  policy = policy_for(regradings)
  var clerk = Clerk {
    regradings: regradings.sorted_by(change => change.day),
    today: opening,
    since: opening,
    post: first_post,
    bond_cents: 50_000,
  }

  var events: List<Event> = [
    Event(opening, Action.post(first_post, :employee, 50_000).change(opening)),
  ]
  var expected = List<(Standing, Statement)>()
  for step in steps {
    event = Event(clerk.today, step.action.change(clerk.today))
    shortfall = WeightedDays.units(clerk.shortfall(step.action))
    if clerk.accepts(step.action) and shortfall > 0 {
      refusal = refusal_of(policy, ana(events + [event]))
      expect refusal == :bad_event(events.size + 1, clerk.today, :unearned_trip(shortfall))
    } else if clerk.accepts(step.action) {
      clerk.apply(step.action)
      events.push(event)
    } else {
      mistaken = ana(events + [event])
      expect Standing(policy, mistaken, opening) fails :bad_event(_, _, _)
      expect Statement(policy, mistaken, opening) fails :bad_event(_, _, _)
    }

    for _ in 0..step.then_wait {
      expected.push((clerk.standing(), clerk.statement()))
      clerk.live_one_day()
    }
  }

  expected.push((clerk.standing(), clerk.statement()))
  employee = ana(events)
  for (totals, rows) in expected {
    expect Standing(policy, employee, totals.on) == totals
    expect Statement(policy, employee, totals.on) == rows
  }
}

test "the library agrees with the clerk" (
  first_post: Town,
  steps: List<Step>,
  regradings: List<Regrading>,
) {
  set_time_limit(120s)
  compare(first_post, steps, regradings)
}

test "they agree on every run of three events" {
  set_time_limit(120s)
  actions: List<Action> = [
    :post(:dili, :employee, 999),
    :post(:home, :employer, 999),
    :send(:dili),
    :recall,
    :evacuate(:home),
    :reopen,
    :arrive(:ben),
    :depart(:ben),
    :separate(:employee),
  ]

  // No posting is accepted on the day of the first, so some runs begin a day later, after an
  // extension that changes nothing.
  (days_first, then_wait) = each((0, 0), (1, 0), (0, 20), (1, 20))
  waiting = Step { action: :extend(1), then_wait: days_first }
  steps = [each(actions), each(actions), each(actions)].map(action => Step { action, then_wait })
  compare(:suva, [waiting] + steps, [Regrading { day: 35, town: :suva, level: :hard }])
}

test "they agree on every run of three postings, on one day or a day apart" {
  towns: List<Town> = [:home, :suva, :dili]
  postings = [each(towns), each(towns), each(towns)].map(town => Step {
    action: :post(town, :employee, 999),
    then_wait: each(0, 1),
  })

  compare(:suva, [Step { action: :arrive(:ben), then_wait: each(0, 1) }] + postings, [])
}

test "they agree on every run of three events around a home trip" {
  set_time_limit(120s)
  actions: List<Action> = [
    :go_home(none),
    :go_home(Child.ben),
    :come_back(none),
    :come_back(Child.ben),
    :post(:lima, :employee, 999),
    :send(:lima),
    :evacuate(:suva),
    :reopen,
    :arrive(:ben),
    :depart(:ben),
    :separate(:employee),
  ]

  // A trip takes 23 days to earn here, so the second is earned during the run.
  earning = Step { action: :arrive(:ben), then_wait: 44 }
  steps = [each(actions), each(actions), each(actions)].map(action => Step { action, then_wait: 1 })
  compare(:dili, [earning] + steps, [])
}

data Holiday { who: Child?, days_away: Gap, days_back: Gap }

// Few of the histories that are generated above last long enough for one person's second trip.
test "they agree on a family that keeps going home" (
  holidays: [Holiday; 8],
  regradings: List<Regrading>,
) {
  set_time_limit(120s)
  var steps = Child.all.map(child => Step { action: :arrive(child), then_wait: 10 })
  for holiday in holidays {
    steps.push(Step { action: :go_home(holiday.who), then_wait: holiday.days_away })
    steps.push(Step { action: :come_back(holiday.who), then_wait: holiday.days_back })
  }

  compare(:dili, steps, regradings)
}

// The regrading makes rotation due on day 35, while the cost winds down until day 91. So each event
// can come before a due day, on it or after it.
test "they agree on every run of three events around an extension" {
  set_time_limit(120s)
  actions: List<Action> = [
    :extend(0),
    :extend(1),
    :extend(9),
    :post(:dili, :employee, 999),
    :post(:home, :employee, 999),
    :separate(:employee),
  ]
  staying = Step { action: :arrive(:ben), then_wait: each(34..=36) }
  then_wait = each(0..=2)
  steps = [each(actions), each(actions), each(actions)].map(action => Step { action, then_wait })
  compare(:lima, [staying] + steps, [Regrading { day: 35, town: :lima, level: :hard }])
}
