// Why adding up whole stretches gives the same total as adding up single days, and why it fits.
part of ledger

spec fn daily_rate(stretch: Stretch, above: Baseline) -> Int {
  if stretch.place.city.is_home { 0 } else { stretch.grade.terms.weight.units - above.units }
}

// What a stretch's days before `cut` are worth.
spec fn stretch_worth(stretch: Stretch, above: Baseline, cut: Int) -> Int {
  daily_rate(stretch, above) * max(min(cut, stretch.period.until) - stretch.period.from, 0)
}

// Moving the cut past one day adds that day's rate, once for each stretch that has it.
proof fn one_more_day(served: [Stretch], above: Baseline, day: Day, rate: Int) {
  require every stretch in served {
    if stretch.period.has(day) { daily_rate(stretch, above) == rate }
  }

  claim served.sum(stretch => stretch_worth(stretch, above, day + 1))
    == served.sum(stretch => stretch_worth(stretch, above, day)) + rate * times_counted(served, day)

  if served.size > 0 { one_more_day(served[..served.size - 1], above, day, rate) }
}

proof fn adds_up_by_day(
  served: [Stretch],
  career: Career,
  member: Member,
  period: Period,
  above: Baseline,
  cut: Day,
) {
  require cut <= period.until
  require every stretch in served { period.from <= stretch.period.from }
  require counts_each_day_once(served, career, member, period)
  require has_each_days_grade(served, career, member)

  claim served.sum(stretch => stretch_worth(stretch, above, cut))
    == worth(career.record(), member, Period { from: period.from, until: cut }, above)
  decreases max(cut - period.from, 0)

  if cut > period.from {
    adds_up_by_day(served, career, member, period, above, cut - 1)

    // The ledger is built from the career, and a day's worth is read from the record.
    prove identical(career.place_on(member, cut - 1), career.record().place(member, cut - 1))
    one_more_day(served, above, cut - 1, day_worth(career.record(), member, cut - 1, above))
  }
}

pub proof fn worth_is_bounded(recorded: Record, member: Member, period: Period, above: Baseline) {
  claim worth(recorded, member, period, above) <= 100_000_000 * max(period.until - period.from, 0)
}

proof fn part_is_at_most_whole(served: [Stretch], count: Int, above: Baseline, cut: Int) {
  require 0 <= count <= served.size

  claim served[..count].sum(stretch => stretch_worth(stretch, above, cut))
    <= served.sum(stretch => stretch_worth(stretch, above, cut))
}

pub proof fn worth_splits(recorded: Record, member: Member, from: Day, until: Day) {
  spec between = worth(recorded, member, Period { from, until }, 0)

  require from <= until

  claim worth(recorded, member, Period.before(until), 0)
    == worth(recorded, member, Period.before(from), 0) + between
  claim between >= 0
}

pub proof fn same_places_give_same_worth(one: Record, other: Record, member: Member, until: Day) {
  require every day: Day {
    if day < until { identical(one.place(member, day), other.place(member, day)) }
  }

  claim worth(one, member, Period.before(until), 0) == worth(other, member, Period.before(until), 0)
}
