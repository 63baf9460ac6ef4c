// An employee's record, as the personnel team writes it. `Career.new` checks that it makes sense.
import format
import json { Json }
import ./assignment { Member }
import ./calendar { StartDate }
import ./policy { Name }

pub type Money = Decimal(2)
pub type Cost = Money where it >= 0

pub data Employee { name: Name, dependents: List<Name> = [], events: List<Event> }

Employee is Json

pub data Event { on: StartDate, change: format.Flat<Change> }

pub type Change =
  | posting(Posting)
  | temporary_duty(Destination)
  | temporary_duty_end
  | evacuation(Destination)
  | evacuation_end
  | arrival(Dependent)
  | departure(Dependent)
  | separation(Separation)
  | home_trip(Traveller)
  | home_trip_end(Traveller)
  | extension(Extension)

Change is Json { tag = :member("type") }

// Who wanted a move. It has no default, since it decides who pays.
pub type Initiator = employer | employee

pub data Posting { city: Name, initiator: Initiator, cost: Cost = 0 }
pub data Destination { city: Name }
pub data Dependent { name: Name }
pub data Separation { initiator: Initiator }
pub data Extension { until: StartDate }

// A dependent, or with no name, the employee.
pub data Traveller { name: Name? = none }

internal fn Traveller.member(self) -> Member {
  claim match result {
    :employee => @name is none
    :dependent(name) => @name == name
  }

  if @name is some(name) { :dependent(name) } else { :employee }
}

pub fn Event.new(on: StartDate, take change: Change) -> Event {
  Event { on, change: format.Flat(change) }
}

// The dependent whom the event names, if any.
internal fn Event.dependent(self) -> read Name? {
  match @change.value {
    :arrival(who) | :departure(who) => who.name
    :home_trip(who) | :home_trip_end(who) => who.name
    else => none
  }
}

internal fn Event.is_trip_by(self, member: Member) -> Bool {
  @change.value is :home_trip(who) and who.member() == member
}
