// Turns weighted time abroad into home trips, and spends them.
part proofs/leave

import ./assignment { Member }
import ./calendar { Day, Period }
import ./career { Career, Problem, past_is_a_prefix }
import ./history { Event }
import ./ledger
import ./policy { TripPrice, WeightedDays }
import ./record { Record }

pub data Leave {
  weighted_days: WeightedDays,
  trips_earned: Int,
  trips_taken: Int,
  trips_left: Int,
  toward_next_trip: WeightedDays,
}

// What a member has earned over the whole career, on the days before `today`, and has taken by that
// morning.
pub fn earned(career: Career, member: Member, today: Day, price: TripPrice) -> Leave {
  claim result.is_earned_by(member, career.record(), today, price)
  claim if price == career.record().policy.weighted_days_per_trip { result.trips_left >= 0 }

  proof past_is_a_prefix(career, today)
  prove record.has_earned(
    career.record(),
    member,
    today,
    record.trips_in(career.record().by(today), member),
  )
  weighted_days = ledger.weighted_days(career, member, Period.before(today))
  trips_earned = weighted_days.units / price.units
  trips_taken =
    career.events[..career.statuses.changes_by(today)].count(event => event.is_trip_by(member))
  Leave {
    weighted_days,
    trips_earned,
    trips_taken,
    trips_left: trips_earned - trips_taken,
    toward_next_trip: weighted_days % price,
  }
}

// The weighted days that someone had left after their latest trip. Keeping it saves adding up the
// whole career again for each trip.
pub data Balance { as_of: Day = calendar.first_day, unspent: WeightedDays = 0 }

pub fn Balance.after_trip(
  self,
  career: Career,
  member: Member,
  day: Day,
  price: TripPrice,
) -> Balance {
  spec recorded = career.record()

  proved require @is_of(member, recorded) and @as_of <= day
  proved require price == recorded.policy.weighted_days_per_trip

  claim succeeds
    == record.has_earned(recorded, member, day, record.trips_in(recorded.events, member) + 1)
  claim if succeeds { result.is_after_trip(member, recorded, day) }

  proof ledger.worth_splits(recorded, member, @as_of, day)
  proof ledger.worth_is_bounded(recorded, member, Period.before(day), 0)
  available = @unspent + ledger.weighted_days(career, member, Period { from: @as_of, until: day })
  if available < price { fail Problem.unearned_trip(price - available) }
  Balance { as_of: day, unspent: available - price }
}

// The time is the member's own. None of it is lost or made up, and no whole trip is held back.
internal spec fn Leave.is_earned_by(
  self,
  member: Member,
  recorded: Record,
  today: Day,
  price: TripPrice,
) -> Bool {
  @weighted_days.units == ledger.worth(recorded, member, Period.before(today), 0)
    and @trips_earned * price.units + @toward_next_trip.units == @weighted_days.units
    and @trips_earned >= 0
    and @trips_taken == record.trips_in(recorded.by(today), member)
    and @trips_taken + @trips_left == @trips_earned
    and 0 <= @toward_next_trip < price
}
