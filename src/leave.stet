// Turns weighted time abroad into home trips.
import ./assignment { Member }
import ./calendar { Day, Period }
import ./career { Career, Problem }
import ./ledger
import ./policy { TripPrice, WeightedDays }
import ./record { Record }

pub data Leave {
  weighted_days: WeightedDays,
  trips_earned: Int,
  trips_taken: Int,
  trips_left: Int,
  toward_next_trip: WeightedDays,
}

// What a member has earned over the whole career, on the days before `today`, and has taken by that
// morning.
pub fn earned(career: Career, member: Member, today: Day, price: TripPrice) -> Leave {
  claim result.is_earned_by(member, career.record(), today, price)

  weighted_days = ledger.weighted_days(career, member, Period.before(today))
  trips_earned = weighted_days.units / price.units
  trips_taken =
    career.events[..career.statuses.changes_by(today)].count(event => event.is_trip_by(member))
  Leave {
    weighted_days,
    trips_earned,
    trips_taken,
    trips_left: trips_earned - trips_taken,
    toward_next_trip: weighted_days % price,
  }
}

// The weighted days that someone had left after their latest trip. Keeping it saves adding up the
// whole career again for each trip.
pub data Balance { as_of: Day = calendar.first_day, unspent: WeightedDays = 0 }

pub fn Balance.after_trip(
  self,
  career: Career,
  member: Member,
  day: Day,
  price: TripPrice,
) -> Balance {
  available = @unspent + ledger.weighted_days(career, member, Period { from: @as_of, until: day })
  if available < price { fail Problem.unearned_trip(price - available) }
  Balance { as_of: day, unspent: available - price }
}

// The time is the member's own. None of it is lost or made up, and no whole trip is held back.
// No more trips are taken than were earned.
internal spec fn Leave.is_earned_by(
  self,
  member: Member,
  recorded: Record,
  today: Day,
  price: TripPrice,
) -> Bool {
  @weighted_days.units == ledger.worth(recorded, member, Period.before(today), 0)
    and @trips_earned * price.units + @toward_next_trip.units == @weighted_days.units
    and @trips_earned >= 0
    and @trips_taken == record.trips_in(recorded.by(today), member)
    and @trips_taken + @trips_left == @trips_earned
    and @trips_left >= 0
    and 0 <= @toward_next_trip < price
}
