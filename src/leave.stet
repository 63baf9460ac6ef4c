// Turns weighted time abroad into home trips.
import ./assignment { Member }
import ./calendar { Day, Period }
import ./career { Career }
import ./ledger
import ./policy { TripPrice, WeightedDays }

pub data Leave { weighted_days: WeightedDays, trips_earned: Int, toward_next_trip: WeightedDays }

// What a member has earned over the whole career, on the days before `today`.
pub fn earned(career: Career, member: Member, today: Day, price: TripPrice) -> Leave {
  claim result.weighted_days.units == ledger.worth(career, member, Period.before(today), 0)

  // No time is lost or made up, and no whole trip is held back.
  claim result.trips_earned * price.units + result.toward_next_trip.units
    == result.weighted_days.units
  claim result.trips_earned >= 0 and 0 <= result.toward_next_trip < price

  weighted_days = ledger.weighted_days(career, member, Period.before(today))
  Leave {
    weighted_days,
    trips_earned: weighted_days.units / price.units,
    toward_next_trip: weighted_days % price,
  }
}
