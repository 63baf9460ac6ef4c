// Why an accepted history leaves nobody on duty after an evacuation, and undoes no arrival.
part of standing

proof fn duty_follows_every_evacuation(past: [Event], policy: Policy, dependents: [Name]) {
  require record.is_sound(past, policy, dependents)

  claim if record.duty_after(past) is some(city) { was_sent_since_any_evacuation(past, city) }

  if past.last() is some(last) {
    duty_follows_every_evacuation(past[..past.size - 1], policy, dependents)
  }
}

proof fn post_is_known(past: [Event], policy: Policy, dependents: [Name]) {
  require record.is_sound(past, policy, dependents)

  claim if record.post_after(past) is some(post) { policy.city(post) is not none }

  if past.last() is some(last) { post_is_known(past[..past.size - 1], policy, dependents) }
}

proof fn arrival_outlasts_its_day(
  past: [Event],
  at: Int,
  name: Name,
  policy: Policy,
  dependents: [Name],
) {
  require record.is_sound(past, policy, dependents) and 0 <= at < past.size
  require past[at].change.value is :arrival(who) and who.name == name
  require every event in past { event.on.day_number() <= past[at].on.day_number() }

  claim if not is_taken_away_after(at, name, past) {
    dependents.has(name)
      and record.has_moved_to_post(past, name)
      and record.post_after(past) is not none
  }

  spec earlier = past[..past.size - 1]
  record.last_is_latest(past, policy, dependents)
  if at < earlier.size {
    arrival_outlasts_its_day(earlier, at, name, policy, dependents)
  }
}
