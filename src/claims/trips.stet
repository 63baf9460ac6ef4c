// What's proved about all that a home trip leaves alone.
part of standing

// Two histories that differ only in one person's home trips give the same rotation date, the same
// debts, and the same trips for everyone else.
pub proof fn a_trip_touches_only_its_traveller(
  policy: Policy,
  one: Employee,
  other: Employee,
  traveller: Member,
  on: Date,
) {
  require identical(
    record.without_trips_of(traveller, one.events),
    record.without_trips_of(traveller, other.events),
  )

  claim if Standing(policy, one, on) returns own and Standing(policy, other, on) returns others {
    own.service.has_rotation_and_cost_of(others.service)
      and own.repayments == others.repayments
      and own.has_same_leave_except(traveller, others)
  }

  if Standing(policy, one, on) returns own and Standing(policy, other, on) returns others {
    spec first = Record(policy, one)
    spec second = Record(policy, other)
    trips_leave_the_tours(first, second, traveller, on.day_number())
    same_tours_give_same_terms(first, own.service, second, others.service, on)
    same_tours_give_same_bills(first, own, second, others)
    others_leave_stays(first, second, traveller, on.day_number())
  }
}

spec fn Service.has_rotation_and_cost_of(self, other: Service) -> Bool {
  :serving(own) = self else return self == other
  other is :serving(others)
    and own.rotation == others.rotation
    and own.repayable == others.repayable
}

spec fn Standing.has_same_leave_except(self, traveller: Member, other: Standing) -> Bool {
  (traveller is :employee or @leave == other.leave) and every own in @dependents {
    every others in other.dependents {
      if own.name == others.name and traveller != :dependent(own.name) { own.leave == others.leave }
    }
  }
}
