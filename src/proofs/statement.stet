// Why joining stretches, and writing them as dates, keeps each day as the ledger had it.
part of statement

spec fn has_one_city_per_name(stretches: [Stretch]) -> Bool {
  every one in stretches {
    every other in stretches {
      if one.place.city.name == other.place.city.name {
        identical(one.place.city, other.place.city)
      }
    }
  }
}

// Each day of `whole` is a day of `parts`, in the same place and at the same grade.
spec fn is_made_of(whole: [Stretch], parts: [Stretch]) -> Bool {
  every stretch in whole {
    stretch.period.from < stretch.period.until and every day: Day {
      if stretch.period.has(day) {
        any piece in parts {
          piece.period.has(day)
            and identical(piece.place, stretch.place)
            and piece.grade == stretch.grade
        }
      }
    }
  }
}

spec fn Stay.shows(self, stretch: Stretch) -> Bool {
  @first.day_number() == stretch.period.from
    and @last.day_number() == stretch.period.until - 1
    and @days == stretch.period.until - stretch.period.from
    and @days > 0
    and @city == stretch.place.city.name
    and @reason == stretch.place.reason
    and @grade == stretch.grade.name
    and @weighted_days.units
      == if stretch.place.city.is_home { 0 } else { @days * stretch.grade.terms.weight.units }
}

proof fn one_city_per_name(parts: [Stretch], career: Career, member: Member) {
  require ledger.has_each_days_grade(parts, career, member)
  require every stretch in parts { stretch.period.from < stretch.period.until }

  claim has_one_city_per_name(parts)

  prove every stretch in parts {
    identical(career.record().policy.city(stretch.place.city.name), some(stretch.place.city))
  }
}

proof fn rows_are_days(rows: [Stay], whole: [Stretch], career: Career, member: Member, on: Date) {
  require ledger.counts_each_day_once(whole, career, member, Period.before(on.day_number()))
  require ledger.has_each_days_grade(whole, career, member)
  require rows.size == whole.size and every at, row in rows { row.shows(whole[at]) }

  claim are_days_of(rows, member, career.record(), on)

  prove every day: Day {
    rows.count(row => row.has(day)) == ledger.times_counted(whole, day)
  }
}
