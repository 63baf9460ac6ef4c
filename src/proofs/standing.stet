// What the history up to a standing's day says about someone's service.
part of standing

proof fn last_move_decides(career: Career, today: Day) {
  spec recorded = career.record()
  spec moves = recorded.moves_by(today)

  claim if moves.first() is some(move) { move.change.value is :posting(_) }
  claim if moves.last() is some(move) and move.change.value is :posting(_) {
    recorded.is_in_service(today)
  }

  past_is_a_prefix(career, today)

  // A history's first event is a posting, so it's the first move too.
  spec past = recorded.by(today)
  if past.first() is some(first) {
    prove first.change.value is :posting(_)
    prove identical(moves, [first] + record.moves_in(past[1..]))
  }
}

proof fn past_is_sound(policy: Policy, employee: Employee, career: Career, day: Day) {
  require record.is_valid(policy, employee) and identical(career.record(), Record(policy, employee))

  claim record.is_sound(career.record().by(day), policy, employee.dependents)

  past_is_a_prefix(career, day)
}
