// What's proved about where a standing shows each member of the family.
part of standing

// Nobody is shown on duty in a city that an evacuation may have taken them out of.
pub proof fn an_evacuee_is_never_left_on_duty(policy: Policy, employee: Employee, on: Date) {
  spec past = Record(policy, employee).by(on.day_number())

  claim if Standing(policy, employee, on) returns found
      and found.service is :serving(current)
      and current.whereabouts.reason is :temporary_duty {
    was_sent_since_any_evacuation(past, current.whereabouts.city)
  }

  if Standing(policy, employee, on) returns _ {
    past_is_sound(policy, employee, Career(policy, employee), on.day_number())
    duty_follows_every_evacuation(past, policy, employee.dependents)
  }
}

spec fn was_sent_since_any_evacuation(past: [Event], city: Name) -> Bool {
  any sent in 0..past.size {
    past[sent].change.value is :temporary_duty(to)
      and to.city == city
      and every later in sent + 1..past.size { past[later].change.value is not :evacuation(_) }
  }
}

// On the day of their arrival, a dependent is at the post or on a trip from it, unless a departure,
// an evacuation or a separation has taken them away again. So a posting never undoes an arrival.
pub proof fn an_arrival_holds_on_its_day(policy: Policy, employee: Employee, at: Int, on: Date) {
  spec past = Record(policy, employee).by(on.day_number())

  require 0 <= at < past.size and past[at].on == on

  claim if past[at].change.value is :arrival(who)
      and not is_taken_away_after(at, who.name, past)
      and Standing(policy, employee, on) returns found {
    any dependent in found.dependents {
      dependent.name == who.name and (dependent.is_at_post or dependent.is_on_home_trip)
    }
  }

  if past[at].change.value is :arrival(who) and Standing(policy, employee, on) returns _ {
    past_is_sound(policy, employee, Career(policy, employee), on.day_number())
    post_is_known(past, policy, employee.dependents)
    arrival_outlasts_its_day(past, at, who.name, policy, employee.dependents)
  }
}

spec fn is_taken_away_after(at: Int, name: Name, past: [Event]) -> Bool {
  any later, event in past {
    at < later
      and (event.change.value is :evacuation(_) | :separation(_)
        or (event.change.value is :departure(who) and who.name == name))
  }
}
