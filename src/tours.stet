// A tour runs from a posting to the next posting, or to a separation.
part proofs/tours

import ./calendar { Day, Months, Period, StartDate }
import ./career { Career, past_is_a_prefix, posting_begins_an_assignment }
import ./history { Cost, Event, Initiator }
import ./policy { City, Policy }
import ./record

// A posting or a separation. These are the only events that begin or end a tour.
pub data Move { on: StartDate, initiator: Initiator }

// An `Extension`, with the day from which it counts.
pub data DatedExtension { on: Day, until: Day }

pub type Tour {
  pub readonly post: Frozen<City>,
  pub readonly start: Move,
  pub readonly cost: Cost,
  pub readonly was_evacuated: Bool = false,
  pub readonly extensions: List<DatedExtension> = [],
  pub readonly end: Move? = none,
}
  where post.grades.has_begun(start.on.day_number())
    and (if end is some(move) { start.on.day_number() <= move.on.day_number() } else { true })
  claim every later in 0..@extensions.size {
    every earlier in 0..later { @extensions[earlier].on <= @extensions[later].on }
  }

// The tours that had begun by `today`, in order. An end, an evacuation or an extension after that
// day is left out.
pub fn begun_by(career: Career, today: Day) -> List<Tour> {
  claim are_tours_of(result, career.record().policy, career.record().by(today))

  proof past_is_a_prefix(career, today)
  var found = List<Tour>()
  for at, event in career.events {
    invariant every done in 0..at { career.events[done].on.day_number() <= today }
    invariant are_tours_of(found, career.record().policy, career.events[..at])
    invariant if found.last() is some(last) {
      any done in 0..at { last.start.on == career.events[done].on }
    }

    invariant if found.last() is some(last) {
      every extension in last.extensions {
        at > 0 and extension.on <= career.events[at - 1].on.day_number()
      }
    }

    proof past_is_a_prefix(career, event.on.day_number())
    proof one_more_event(career.events, at)
    prove identical(career.events[..at + 1], career.events[..at] + [event])
    proof record.evacuation_after(career.events[..at], event)
    proof no_extension_before_its_tour(career.events[..at], found.size)
    proof posting_begins_an_assignment(career, at)
    if event.on.day_number() > today { break }
    if event.change.value is :evacuation(_) and edit found.last() is some(current) {
      current.was_evacuated = true
    }

    if event.change.value is :extension(extension) and edit found.last() is some(current) {
      dated = DatedExtension { on: event.on.day_number(), until: extension.until.day_number() }
      current.extensions.push(dated)
    }

    move = move_in(event) else continue
    if edit found.last() is some(previous) { previous.end = move }
    if event.change.value is :posting(posting) {
      :serving(assignment) = career.statuses.entries[at].value else never
      found.push(Tour { post: assignment.post, start: move, cost: posting.cost })
    }
  }

  found
}

fn move_in(event: Event) -> Move? {
  claim every move: Move { (result == move) == is_move(event, move) }

  match event.change.value {
    :posting(posting) => Move { on: event.on, initiator: posting.initiator }
    :separation(separation) => Move { on: event.on, initiator: separation.initiator }
    else => none
  }
}

// The tour's limit as it stood on its first day.
pub fn Tour.months_allowed_at_start(self) -> Months? {
  if @post.is_home { return none }
  grade = @post.grades.on(@start.on.day_number()) else never
  grade.terms.tour_months
}

// The rotation date that a standing shows: the day that the post's grades give, or the furthest
// extension's if that's later. A late extension moves it, so it mustn't decide what's owed.
pub fn Tour.due_day_with_all_extensions(self) -> Day? {
  claim (result is none) == @post.is_home
  claim if result is some(due) { @falls_due_on(due) }

  var due = try @due_day_without_extensions()
  for extension in @extensions { due = max(due, extension.until) }
  due
}

// The first morning on which rotation was due, which is when the move's cost is cancelled. An
// extension that's dated after that morning doesn't count.
pub fn Tour.due_day_with_timely_extensions(self) -> Day? {
  claim (result is none) == @post.is_home
  claim if result is some(due) {
    @was_due_on(due) and every day: Day {
      if day < due { not @was_due_on(day) }
    }
  }

  var due = try @due_day_without_extensions()
  for extension in @extensions {
    if extension.on <= due { due = max(due, extension.until) }
  }

  due
}

// The first day on which the tour has reached the limit for its post's grade. A tour at home has no
// limit.
fn Tour.due_day_without_extensions(self) -> Day? {
  claim (result is none) == @post.is_home
  claim if result is some(limit) { @reaches_limit_on(limit) }

  if @post.is_home { return none }
  spans = @post.grades.spans(Period { from: @start.on.day_number(), until: calendar.last_day })
  due_days = spans.filter_map(span => {
    due = max(span.period.from, calendar.term_end(@start.on, span.value.terms.tour_months))
    if due < span.period.until { some(due) } else { none }
  })

  // No period has the calendar's last day, and every term has ended by then.
  due_days.min() else calendar.last_day
}

// Whether the tour has lasted as long as the post's grade on `day` allows.
pub spec fn Tour.is_at_limit(self, day: Day) -> Bool {
  @post.grades.on(day) is some(grade)
    and @start.on.plus_months(grade.terms.tour_months) is some(limit)
    and limit.day_number() <= day
}

// Whether `limit` is the first day that the tour is at its limit.
spec fn Tour.reaches_limit_on(self, limit: Day) -> Bool {
  @start.on.day_number() <= limit and @is_at_limit(limit) and every day: Day {
    if @start.on.day_number() <= day < limit { not @is_at_limit(day) }
  }
}

spec fn Tour.has_reached_limit_by(self, day: Day) -> Bool {
  any limit: Day {
    @start.on.day_number() <= limit <= day and @is_at_limit(limit)
  }
}

// Whether `due` is the first day by which the tour has reached its limit and every agreed date.
pub spec fn Tour.falls_due_on(self, due: Day) -> Bool {
  opaque

  @has_reached_limit_by(due)
    and (every extension in @extensions { extension.until <= due })
    and (@reaches_limit_on(due) or any extension in @extensions { extension.until == due })
}

// Whether rotation was due on that morning, going by the extensions that there had been by then.
pub spec fn Tour.was_due_on(self, day: Day) -> Bool {
  not @post.is_home
    and @has_reached_limit_by(day)
    and every extension in @extensions { not extension.on <= day < extension.until }
}

pub spec fn Tour.was_ever_due_by(self, day: Day) -> Bool {
  any due: Day { due <= day and @was_due_on(due) }
}

// Each posting in `past` has one tour, which the very next move ends.
pub spec fn are_tours_of(tours: [Tour], policy: Policy, past: [Event]) -> Bool {
  moves = record.moves_in(past)
  has_left = moves.last() is some(last) and last.change.value is :separation(_)
  tours.size == moves.size - (if has_left { 1 } else { 0 }) and every at, tour in tours {
    tour.is_begun_by(moves[at], policy)
      and tour.was_evacuated == record.has_evacuation_in(past, at)
      and identical(tour.extensions, record.extensions_in(past, at))
      and if moves.get(at + 1) is some(next) {
        tour.end is some(end) and is_move(next, end)
      } else {
        tour.end is none
      }
  }
}

pub spec fn Tour.is_begun_by(self, event: Event, policy: Policy) -> Bool {
  is_move(event, @start)
    and event.change.value is :posting(posting)
    and posting.cost == @cost
    and identical(policy.city(posting.city), some(@post))
}

pub spec fn Tour.differs_only_in_evacuation(self, other: Tour) -> Bool {
  identical(other, Tour { ..self, was_evacuated: other.was_evacuated })
}

pub spec fn is_move(event: Event, move: Move) -> Bool {
  event.on == move.on
    and ((event.change.value is :posting(posting) and posting.initiator == move.initiator)
      or (event.change.value is :separation(separation) and separation.initiator == move.initiator))
}
