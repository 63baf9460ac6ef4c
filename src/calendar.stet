// Days and runs of days. The rules count in day numbers, and people read and write dates.
import time { Date }

pub type Day = time.DayNumber

const first_day: Day = -719_528  // 0000-01-01

// The days from `from` up to `until`, which is left out. So a day of travel belongs to the period
// that it begins.
pub data Period { from: Day, until: Day }

// Every day that comes before `day`.
pub fn Period.before(day: Day) -> Period { Period { from: first_day, until: day } }

pub fn Period.has(self, day: Day) -> Bool { @from <= day < @until }

pub fn Period.days(self) -> Int { @until - @from }
