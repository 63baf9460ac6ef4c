// Gives each day that a family member served to one city, at that day's grade.
part proofs/ledger

import ./assignment { Member, Place }
import ./calendar { Day, Period }
import ./career { Career }
import ./policy { Grade, WeightedDays }
import ./record { Record }

// A run of days in one place, at one grade.
pub data Stretch { period: Period, place: Place, grade: Grade }

// The part of each day's weight that a total leaves out.
pub type Baseline = WeightedDays where 0 <= it <= 1

// Days at home earn nothing, whatever its grade.
pub fn Stretch.weighted_days(self, above: Baseline = 0) -> WeightedDays {
  if @place.city.is_home { 0 } else { (@grade.terms.weight - above) * @period.days() }
}

// The member's days within a period, in order.
pub fn stretches(career: Career, member: Member, period: Period) -> List<Stretch> {
  claim counts_each_day_once(result, career, member, period)
  claim has_each_days_grade(result, career, member)
  claim every stretch in result {
    period.from <= stretch.period.from < stretch.period.until <= period.until
  }

  var found = List<Stretch>()
  spans = career.statuses.spans(period)
  for at, span in spans {
    invariant every day: Day {
      times_counted(found, day)
        == if career.place_on(member, day) is none {
          0
        } else {
          spans[..at].count(done => done.period.has(day))
        }
    }

    // The span's status began on or before its first day, when its cities already had grades.
    prove span.period.has(span.period.from)
    prove span.value.is_graded_by(span.period.from)
    if span.value.place_of(member) is some(place) { found.append(by_grade(place, span.period)) }
  }

  found
}

fn by_grade(place: Place, period: Period) -> List<Stretch> {
  proved require place.city.grades.has_begun(period.from)

  claim every day: Day {
    times_counted(result, day) == if period.has(day) { 1 } else { 0 }
  }

  place.city.grades.spans(period)
    .map(span => Stretch { period: span.period, place, grade: span.value })
}

// Adds up the weights of the member's days abroad, less `above` for each day.
pub fn weighted_days(
  career: Career,
  member: Member,
  period: Period,
  above: Baseline = 0,
) -> WeightedDays {
  claim result.units == worth(career.record(), member, period, above)
  claim result >= 0

  var total: WeightedDays = 0
  served = stretches(career, member, period)
  proof adds_up_by_day(served, career, member, period, above, period.until)
  proof worth_is_bounded(career.record(), member, period, above)
  for at, stretch in served {
    invariant total.units == served[..at].sum(done => stretch_worth(done, above, period.until))

    proof part_is_at_most_whole(served, at + 1, above, period.until)
    total += stretch.weighted_days(above)
  }

  total
}

// A day on a home trip adds nothing to the traveller's time, or to their hardship credit.
pub proof fn a_day_on_a_trip_is_worth_nothing(
  recorded: Record,
  traveller: Member,
  day: Day,
  above: Baseline,
) {
  require record.is_on_trip(recorded.by(day), traveller)

  claim day_worth(recorded, traveller, day, above) == 0
}

// What `weighted_days` means, a day at a time and in hundredths.
pub spec fn worth(recorded: Record, member: Member, period: Period, above: Baseline) -> Int {
  range_list(period.from, period.until).sum(day => day_worth(recorded, member, day, above))
}

spec fn day_worth(recorded: Record, member: Member, number: Int, above: Baseline) -> Int {
  day = Day.of(number) else return 0
  place = recorded.place(member, day) else return 0
  grade = place.city.grades.on(day) else return 0
  if place.city.is_home { 0 } else { grade.terms.weight.units - above.units }
}

pub spec fn times_counted(ledger: [Stretch], day: Day) -> Int {
  ledger.count(stretch => stretch.period.has(day))
}

// A day on which the member had a place is counted once, and no other day is counted.
pub spec fn counts_each_day_once(
  ledger: [Stretch],
  career: Career,
  member: Member,
  period: Period,
) -> Bool {
  every day: Day {
    times_counted(ledger, day)
      == if period.has(day) and career.place_on(member, day) is not none { 1 } else { 0 }
  }
}

// A day is counted where the member was, at the grade that the city had on that day.
pub spec fn has_each_days_grade(ledger: [Stretch], career: Career, member: Member) -> Bool {
  every stretch in ledger {
    every day: Day {
      if stretch.period.has(day) {
        identical(career.place_on(member, day), some(stretch.place))
          and identical(stretch.place.city.grades.on(day), some(stretch.grade))
      }
    }
  }
}
