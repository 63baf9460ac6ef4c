// How a tour's extensions grow with its history, and why more of them never bring rotation forward.
part of standing

// Whether `later` is `earlier` and then only extensions that are dated after `day`.
spec fn adds_only_after(earlier: [Agreement], later: [Agreement], day: Day) -> Bool {
  earlier.size <= later.size and every at, agreed in later {
    if at < earlier.size { agreed == earlier[at] } else { day < agreed.on }
  }
}

proof fn later_events_add_later_extensions(past: [Event], count: Int, day: Day, tour_index: Int) {
  require 0 <= count <= past.size
  require every at in count..past.size { day < past[at].on.day_number() }

  spec earlier = record.extensions_in(past[..count], tour_index)
  spec later = record.extensions_in(past, tour_index)

  claim adds_only_after(earlier, later, day)
  claim identical(earlier, later)
    or any at in count..past.size { past[at].change.value is :extension(_) }

  if count < past.size {
    later_events_add_later_extensions(past[..past.size - 1], count, day, tour_index)
  }
}

proof fn extensions_stay(career: Career, day: Day, then: Day, tour_index: Int) {
  spec earlier = record.extensions_in(career.record().by(day), tour_index)
  spec later = record.extensions_in(career.record().by(then), tour_index)

  require day <= then

  claim adds_only_after(earlier, later, day)
  claim if then == day + 1 {
    identical(earlier, later) or has_extension_on(career.events, then)
  }

  past_is_a_prefix(career, day)
  past_is_a_prefix(career, then)
  later_events_add_later_extensions(
    career.record().by(then),
    career.record().by(day).size,
    day,
    tour_index,
  )
}

spec fn latest_extensions(past: [Event]) -> [Agreement] {
  record.extensions_in(past, record.moves_in(past).size - 1)
}

spec fn are_among(fewer: [Agreement], more: [Agreement]) -> Bool {
  every agreed in fewer { more.has(agreed) }
}

proof fn tour_falls_due_no_sooner(one: Tour, due: Day, other: Tour, other_due: Day) {
  require identical(one.post, other.post) and one.start == other.start
  require are_among(one.extensions, other.extensions)
  require one.falls_due_on(due) and other.falls_due_on(other_due)

  claim due <= other_due

  prove every day: Day { one.is_at_limit(day) == other.is_at_limit(day) }
}

proof fn more_extensions_rotate_no_sooner(
  first: Record,
  own: CurrentTour,
  on: Date,
  second: Record,
  others: CurrentTour,
  then: Date,
) {
  spec past = first.by(on.day_number())
  spec other_past = second.by(then.day_number())

  require identical(first.policy, second.policy)
  require identical(record.moves_in(past), record.moves_in(other_past))
  require Service.serving(own).follows(first, on) and Service.serving(others).follows(second, then)

  claim (own.rotation is none) == (others.rotation is none)
  claim if are_among(latest_extensions(past), latest_extensions(other_past))
      and own.rotation is some(sooner)
      and others.rotation is some(later) {
    sooner.due.day_number() <= later.due.day_number()
  }

  if own.rotation is some(sooner) and others.rotation is some(later) {
    spec due = sooner.due.day_number()
    spec other_due = later.due.day_number()
    prove every one: Tour {
      every other: Tour {
        if identical(one.post, other.post)
            and one.start == other.start
            and are_among(one.extensions, other.extensions)
            and one.falls_due_on(due)
            and other.falls_due_on(other_due) {
          due <= other_due
        }
      }
    } by {
      tour_falls_due_no_sooner(one, due, other, other_due)
    }
  }
}
