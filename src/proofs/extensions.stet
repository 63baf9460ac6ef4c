// How a tour's extensions grow with its history.
part of standing

// Whether `later` is `earlier` and then only extensions that are dated after `day`.
spec fn adds_only_after(earlier: [DatedExtension], later: [DatedExtension], day: Day) -> Bool {
  earlier.size <= later.size and every at, extension in later {
    if at < earlier.size { extension == earlier[at] } else { day < extension.on }
  }
}

proof fn later_events_add_later_extensions(past: [Event], count: Int, day: Day, tour_index: Int) {
  require 0 <= count <= past.size
  require every at in count..past.size { day < past[at].on.day_number() }

  spec earlier = record.extensions_in(past[..count], tour_index)
  spec later = record.extensions_in(past, tour_index)

  claim adds_only_after(earlier, later, day)
  claim identical(earlier, later)
    or any at in count..past.size { past[at].change.value is :extension(_) }

  if count < past.size {
    later_events_add_later_extensions(past[..past.size - 1], count, day, tour_index)
  }
}

proof fn extensions_stay(career: Career, day: Day, then: Day, tour_index: Int) {
  spec earlier = record.extensions_in(career.record().by(day), tour_index)
  spec later = record.extensions_in(career.record().by(then), tour_index)

  require day <= then

  claim adds_only_after(earlier, later, day)
  claim if then == day + 1 {
    identical(earlier, later) or has_extension_on(career.events, then)
  }

  past_is_a_prefix(career, day)
  past_is_a_prefix(career, then)
  later_events_add_later_extensions(
    career.record().by(then),
    career.record().by(day).size,
    day,
    tour_index,
  )
}

spec fn latest_extensions(past: [Event]) -> [DatedExtension] {
  record.extensions_in(past, record.moves_in(past).size - 1)
}

spec fn are_among(fewer: [DatedExtension], more: [DatedExtension]) -> Bool {
  every extension in fewer { more.has(extension) }
}

proof fn one_more_extension(before: [Event], event: Event, after: [Event], tour_index: Int) {
  spec fewer = record.extensions_in(before + after, tour_index)
  spec more = record.extensions_in(before + [event] + after, tour_index)

  require event.change.value is :extension(_)

  decreases after.size

  claim identical(record.moves_in(before + after), record.moves_in(before + [event] + after))
  claim are_among(fewer, more)
  claim identical(fewer, more) or record.moves_in(before).size == tour_index + 1

  if after.last() is some(last) {
    spec rest = after[..after.size - 1]
    one_more_extension(before, event, rest, tour_index)
    prove identical(before + after, before + rest + [last])
    prove identical(before + [event] + after, before + [event] + rest + [last])
  }
}

proof fn past_with_extension(plain: Record, extended: Record, at: Int, day: Day) {
  spec events = extended.events
  spec fewer = latest_extensions(plain.by(day))
  spec more = latest_extensions(extended.by(day))

  require 0 <= at < events.size and events[at].change.value is :extension(_)
  require identical(plain.events, events[..at] + events[at + 1..])

  claim identical(plain.moves_by(day), extended.moves_by(day))
  claim are_among(fewer, more)
  claim identical(fewer, more) or is_in_current_tour(events, at, day)

  spec before = Record { ..extended, events: events[..at] }.by(day)
  spec after = Record { ..extended, events: events[at + 1..] }.by(day)
  prove identical(plain.by(day), before + after)
  if events[at].on.day_number() <= day {
    prove identical(extended.by(day), before + [events[at]] + after)
    one_more_extension(before, events[at], after, plain.moves_by(day).size - 1)
  } else {
    prove identical(extended.by(day), before + after)
  }
}

proof fn extension_lasts(past: [Event], at: Int) {
  require 0 <= at < past.size
  require every later in at..past.size {
    past[later].change.value is not :posting(_) | :separation(_)
  }

  claim record.post_after(past) == record.post_after(past[..at])
  claim if past[at].change.value is :extension(extension) {
    latest_extensions(past)
      .has(DatedExtension { on: past[at].on.day_number(), until: extension.until.day_number() })
  }

  if at < past.size - 1 { extension_lasts(past[..past.size - 1], at) }
}
