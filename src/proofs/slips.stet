// Why a history that's accepted has none of the slips that would give wrong figures.
part of standing

// Each event made sense when it came.
spec fn is_sound(past: [Event], policy: Policy, dependents: [Name]) -> Bool {
  every at, event in past { record.can_follow(event, past[..at], policy, dependents) }
}

proof fn past_is_sound(policy: Policy, employee: Employee, career: Career, day: Day) {
  require record.is_valid(policy, employee) and identical(career.record(), Record(policy, employee))

  claim is_sound(career.record().by(day), policy, employee.dependents)

  past_is_a_prefix(career, day)
}

proof fn duty_follows_every_evacuation(past: [Event], policy: Policy, dependents: [Name]) {
  require is_sound(past, policy, dependents)

  claim if record.duty_after(past) is some(city) { was_sent_since_any_evacuation(past, city) }

  if past.last() is some(last) {
    prove record.can_follow(last, past[..past.size - 1], policy, dependents)
    duty_follows_every_evacuation(past[..past.size - 1], policy, dependents)
  }
}

proof fn postings_are_days_apart(past: [Event], policy: Policy, dependents: [Name]) {
  spec moves = record.moves_in(past)

  require is_sound(past, policy, dependents)

  claim every at in 0..moves.size - 1 {
    if moves[at].change.value is :posting(_) and moves[at + 1].change.value is :posting(_) {
      moves[at].on.day_number() < moves[at + 1].on.day_number()
    }
  }

  if past.last() is some(last) {
    prove record.can_follow(last, past[..past.size - 1], policy, dependents)
    last_is_latest(past, policy, dependents)
    postings_are_days_apart(past[..past.size - 1], policy, dependents)
  }
}
