// What the latest move says about someone's service, and why a bill is always their own doing.
part of standing

proof fn last_move_decides(career: Career, today: Day) {
  spec recorded = career.record()
  spec moves = recorded.moves_by(today)

  claim if moves.first() is some(move) { move.change.value is :posting(_) }
  claim if moves.last() is some(move) and move.change.value is :posting(_) {
    recorded.is_in_service(today)
  }

  past_is_a_prefix(career, today)
}

proof fn bills_are_own_doing(bills: [Repayment], begun: [Tour], policy: Policy, moves: [Event]) {
  require tours.are_tours_of(begun, policy, moves)
  require every due in bills {
    any tour in begun { relocation.was_chosen(due, tour) }
  }

  claim every due in bills { is_own_doing(due, moves) }
}
