// Facts about any history, which the proofs of several subjects use.
part of record

pub proof fn last_is_latest(events: [Event], policy: Policy, dependents: [Name]) {
  require is_sound(events, policy, dependents)

  claim if events.last() is some(last) {
    every event in events { event.on.day_number() <= last.on.day_number() }
  }

  if events.size > 0 {
    last_is_latest(events[..events.size - 1], policy, dependents)
  }
}

pub proof fn last_move_gives_the_post(past: [Event]) {
  claim if moves_in(past).last() is some(move) and move.change.value is :posting(posting) {
    post_after(past) == posting.city
  } else {
    post_after(past) is none
  }

  if past.size > 0 { last_move_gives_the_post(past[..past.size - 1]) }
}

pub proof fn evacuation_after(past: [Event], event: Event) {
  claim every tour_index: Int {
    has_evacuation_in(past + [event], tour_index)
      == (has_evacuation_in(past, tour_index)
        or (event.change.value is :evacuation(_) and tour_index == moves_in(past).size - 1))
  }
}
