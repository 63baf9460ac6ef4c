// Days and runs of days. The rules count in day numbers, and people read and write dates.
import time { Date }

pub type Day = time.DayNumber

pub const first_day: Day = -719_528  // 0000-01-01
pub const last_day: Day = 2_932_896  // 9999-12-31

// How far one day is from another.
pub type DayCount = Int where first_day - last_day <= it <= last_day - first_day

// The days from `from` up to `until`, which is left out. So a day of travel belongs to the period
// that it begins.
pub data Period { from: Day, until: Day }

// Every day that comes before `day`.
pub fn Period.before(day: Day) -> Period {
  claim every other: Day { (result.from <= other < result.until) == (other < day) }

  Period { from: first_day, until: day }
}

pub fn Period.has(self, day: Day) -> Bool { @from <= day < @until }

pub fn Period.days(self) -> Int { @until - @from }

// A term is at most a century, and begins at least a century before the year 10000, so the day that
// it ends can always be written as a date.
pub type Months = Int where 0 <= it <= 1200
pub type StartDate = Date where it.year < 9900, "must be before the year 9900"

// The first day after a term. In a month that's too short, it's the last day of the month.
pub fn term_end(start: StartDate, months: Months) -> Day {
  (start.plus_months(months) else never).day_number()
}
