// What the latest move says about someone's service.
part of standing

proof fn last_move_decides(career: Career, today: Day) {
  spec recorded = career.record()
  spec moves = recorded.moves_by(today)

  claim if moves.first() is some(move) { move.change.value is :posting(_) }
  claim if moves.last() is some(move) and move.change.value is :posting(_) {
    recorded.is_in_service(today)
  }

  past_is_a_prefix(career, today)
}
