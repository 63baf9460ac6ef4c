// Gives each day that a family member served to one city, at that day's grade.
import ./assignment { Member, Place }
import ./calendar { Day, Period }
import ./career { Career }
import ./policy { Grade, WeightedDays }

// A run of days in one place, at one grade.
pub data Stretch { period: Period, place: Place, grade: Grade }

// Days at home earn nothing, whatever its grade.
pub fn Stretch.weighted_days(self) -> WeightedDays {
  if @place.city.is_home { 0 } else { @grade.terms.weight * @period.days() }
}

// The member's days within a period, in order.
pub fn stretches(career: Career, member: Member, period: Period) -> List<Stretch> {
  // A day on which the member had a place is counted once, and no other day is counted.
  claim every day: Day {
    times_counted(result, day)
      == if period.has(day) and career.place_on(member, day) is not none { 1 } else { 0 }
  }

  // It's counted in that place, at the grade that the city had on that day.
  claim every stretch in result {
    every day: Day {
      if stretch.period.has(day) {
        identical(career.place_on(member, day), some(stretch.place))
          and identical(stretch.place.city.grades.on(day), some(stretch.grade))
      }
    }
  }

  var found = List<Stretch>()
  spans = career.statuses.spans(period)
  for at, span in spans {
    invariant every day: Day {
      times_counted(found, day)
        == if career.place_on(member, day) is none {
          0
        } else {
          spans[..at].count(done => done.period.has(day))
        }
    }

    if span.value.place_of(member) is some(place) { found.append(by_grade(place, span.period)) }
  }

  found
}

fn by_grade(place: Place, period: Period) -> List<Stretch> {
  proved require place.city.grades.has_begun(period.from)

  claim every day: Day {
    times_counted(result, day) == if period.has(day) { 1 } else { 0 }
  }

  place.city.grades.spans(period)
    .map(span => Stretch { period: span.period, place, grade: span.value })
}

spec fn times_counted(ledger: [Stretch], day: Day) -> Int {
  ledger.count(stretch => stretch.period.has(day))
}
