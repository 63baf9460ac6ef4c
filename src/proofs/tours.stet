// Why each move, taken in turn, keeps the tours in step with the history.
part of tours

proof fn one_more_event(events: [Event], at: Int) {
  require 0 <= at < events.size and record.is_one_service(events)

  spec earlier = record.moves_in(events[..at])

  claim every move in earlier { move.change.value is :posting(_) }
  claim identical(
    record.moves_in(events[..at + 1]),
    if events[at].change.value is :posting(_) | :separation(_) {
      earlier + [events[at]]
    } else {
      earlier
    },
  )

  claim not record.has_evacuation_in(events[..at], earlier.size)
}

proof fn no_extension_before_its_tour(past: [Event], tour_index: Int) {
  claim if tour_index >= record.moves_in(past).size {
    record.extensions_in(past, tour_index).is_empty()
  }

  if past.size > 0 {
    no_extension_before_its_tour(past[..past.size - 1], tour_index)
  }
}
