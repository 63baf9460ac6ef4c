// What the claims on `Standing.new` mean: each figure is the one that the history gives.
part of standing

// Each member of the family is listed, with what their own days have earned.
spec fn Standing.has_each_members_leave(self, recorded: Record, dependents: [Name]) -> Bool {
  today = @on.day_number()
  price = recorded.policy.weighted_days_per_trip
  @leave.is_earned_by(:employee, recorded, today, price)
    and @leave.trips_left >= 0
    and @dependents.size == dependents.size
    and every at, dependent in @dependents {
      dependent.name == dependents[at]
        and dependent.is_at_post == (recorded.place(:dependent(dependent.name), today) is not none)
        and dependent.is_on_home_trip
          == record.is_on_trip(recorded.by(today), :dependent(dependent.name))
        and dependent.leave.is_earned_by(:dependent(dependent.name), recorded, today, price)
        and dependent.leave.trips_left >= 0
    }
}

// Someone in service is on the tour that their latest move began.
spec fn Service.follows(self, recorded: Record, on: Date) -> Bool {
  opaque

  today = on.day_number()
  moves = recorded.moves_by(today)
  latest = moves.last() else return self is :not_yet_posted
  if latest.change.value is :separation(_) { return self is :separated }
  self is :serving(current)
    and current.has_whereabouts_of(recorded, today)
    and current.has_requests_of(recorded, on)
    and any tour: Tour {
      tour.is_begun_by(latest, recorded.policy)
        and tour.was_evacuated == record.has_evacuation_in(recorded.by(today), moves.size - 1)
        and identical(tour.extensions, record.extensions_in(recorded.by(today), moves.size - 1))
        and current.has_terms_of(tour, recorded.policy, today)
    }
}

spec fn CurrentTour.has_terms_of(self, tour: Tour, policy: Policy, today: Day) -> Bool {
  @post == tour.post.name
    and @since == tour.start.on
    and @repayable.units == relocation.cents_owed(tour, today, policy.repayment_months)
    and (@rotation is none) == tour.post.is_home
    and if @rotation is some(rotation) {
      tour.falls_due_on(rotation.due.day_number())
        and rotation.days_left == rotation.due.day_number() - today
    } else {
      true
    }
}

spec fn CurrentTour.has_whereabouts_of(self, recorded: Record, today: Day) -> Bool {
  recorded.place(:employee, today) is some(place)
    and place.city.grades.on(today) is some(grade)
    and @whereabouts.city == place.city.name
    and @whereabouts.grade == grade.name
    and @whereabouts.reason == place.reason
}

spec fn CurrentTour.has_requests_of(self, recorded: Record, on: Date) -> Bool {
  open = recorded.policy.grades.filter(grade => grade.terms.credit_to_request <= @hardship_credit)
  @hardship_credit.units == requests.credit_units(recorded, on, recorded.policy.credit_months)
    and @may_request == open.map(grade => grade.name)
    and not @may_request.is_empty()
}

// Each tour that made something due has one repayment, for just that amount, and there are no
// others.
spec fn Standing.lists_all_that_fell_due(self, recorded: Record) -> Bool {
  any begun: List<Tour> {
    tours.are_tours_of(begun, recorded.policy, recorded.by(@on.day_number()))
      and relocation.are_bills_for(@repayments, begun, recorded.policy.repayment_months)
  }
}
