// What the personnel team decides: the grades, each city's grade over time, and the terms of
// service.
part proofs/policy

import json { Json }
import time { Date }
import ./calendar { Day, Months }
import ./timeline { Timeline }

pub type Name = Text where not it.is_blank(), "can't be blank"

pub type WeightedDays = Decimal(2)

// What one day counts for. The upper limit only keeps a total from overflowing.
pub type Weight = WeightedDays where 1 <= it <= 1_000_000
pub type TripPrice = WeightedDays where it > 0
pub type Credit = WeightedDays where it >= 0
pub type TourMonths = Months where it >= 1

pub data GradeTerms { weight: Weight, tour_months: TourMonths, credit_to_request: Credit = 0 }
pub data Grade { name: Name, terms: GradeTerms }
pub data City { name: Name, is_home: Bool, grades: Timeline<Grade> }

// A policy as it's written down. `Policy.new` checks that its parts agree.
pub data Draft {
  home: Name,
  weighted_days_per_trip: TripPrice,
  repayment_months: Months,
  credit_months: Months,
  grades: Map<Name, GradeTerms>,
  cities: Map<Name, Map<Date, Name>>,  // For each city, the grade that it has from each date on.
}

Draft is Json

pub type Policy {
  pub readonly home: Name,
  pub readonly weighted_days_per_trip: TripPrice,
  pub readonly repayment_months: Months,
  pub readonly credit_months: Months,
  pub readonly grades: List<Grade>,
  cities: Map<Name, Frozen<City>>,
}
  claim @grades.any(grade => grade.terms.credit_to_request == 0)
  claim every name, city in @cities { city.name == name and city.is_home == (name == @home) }

pub type Problem = unknown_home(Text) | unknown_grade(city: Text, grade: Text) | no_open_grade

Problem is Shown {
  fn text(self) -> Text {
    match self {
      :unknown_home(city) => "the home city, {city}, isn't among the cities"
      :unknown_grade(city, grade) => "{city} has the grade {grade}, which isn't among the grades"
      :no_open_grade => "every grade takes credit, so a new employee could request none"
    }
  }
}

pub fn Policy.new(draft: Draft) -> Policy fails Problem {
  claim succeeds == draft.is_consistent()
  claim if succeeds { draft.has_terms_of(result) }
  claim if succeeds {
    every name: Name {
      if result.city(name) is some(city) {
        draft.describes(name, city)
      } else {
        not draft.cities.has(name)
      }
    }
  }

  if not draft.cities.has(draft.home) { fail Problem.unknown_home(draft.home) }

  grades = draft.grades.map((name, terms) => Grade { name, terms })
  if not grades.any(grade => grade.terms.credit_to_request == 0) { fail Problem.no_open_grade }

  var cities = Map<Name, Frozen<City>>()
  for name, gradings in draft.cities { cities[name] = Frozen.of(draft.city(name, gradings)) }

  Policy {
    home: draft.home,
    weighted_days_per_trip: draft.weighted_days_per_trip,
    repayment_months: draft.repayment_months,
    credit_months: draft.credit_months,
    grades,
    cities,
  }
}

fn Draft.city(self, name: Name, gradings: Map<Date, Name>) -> City {
  claim succeeds == @knows_grades_of(gradings)
  claim if succeeds { result.name == name and result.is_home == (name == @home) }
  claim if succeeds { @is_graded_as(result.grades, gradings) }

  var grades = Timeline<Grade>.new()
  in_order = gradings.entry_list().sorted_by(grading => grading.key)
  for at, grading in in_order {
    invariant every done in 0..at {
      grades.entries[done].from == in_order[done].key.day_number()
        and grades.entries[done].value.name == in_order[done].value
        and @grades.get(in_order[done].value) == grades.entries[done].value.terms
    }

    terms = @grades.get(grading.value) else fail Problem.unknown_grade(name, grading.value)
    grades.change(grading.key.day_number(), Grade { name: grading.value, terms })
  }

  proof lists_gradings(self, grades, gradings)
  City { name, is_home: name == @home, grades }
}

pub fn Policy.from_json(source: [u8]) -> Policy fails Problem | json.Error {
  Policy(json.decode_strict<Draft>(source))
}

internal fn Policy.city(self, name: Name) -> Frozen<City>? {
  claim if result is some(city) { city.name == name and city.is_home == (name == @home) }

  @cities.get(name)
}

spec fn Draft.is_consistent(self) -> Bool {
  @cities.has(@home)
    and (any _, terms in @grades { terms.credit_to_request == 0 })
    and every _, gradings in @cities { @knows_grades_of(gradings) }
}

spec fn Draft.knows_grades_of(self, gradings: Map<Date, Name>) -> Bool {
  every _, grade in gradings { @grades.has(grade) }
}

spec fn Draft.has_terms_of(self, policy: Policy) -> Bool {
  policy.home == @home
    and policy.weighted_days_per_trip == @weighted_days_per_trip
    and policy.repayment_months == @repayment_months
    and policy.credit_months == @credit_months
    and policy.grades.size == @grades.size
    and every at, written in @grades.entry_list() {
      policy.grades[at].name == written.key and policy.grades[at].terms == written.value
    }
}

spec fn Draft.describes(self, name: Name, city: City) -> Bool {
  @cities.get(name) is some(gradings)
    and city.is_home == (name == @home)
    and @is_graded_as(city.grades, gradings)
}

// Each day has the grade of the latest grading on or before it, and none before the first.
spec fn Draft.is_graded_as(self, grades: Timeline<Grade>, gradings: Map<Date, Name>) -> Bool {
  every day: Day {
    if grades.on(day) is some(grade) {
      @grades.get(grade.name) == grade.terms
        and any from, name in gradings { name == grade.name and is_latest_by(day, from, gradings) }
    } else {
      every from, _ in gradings { day < from.day_number() }
    }
  }
}

spec fn is_latest_by(day: Day, from: Date, gradings: Map<Date, Name>) -> Bool {
  from.day_number() <= day
    and every other, _ in gradings { not from.day_number() < other.day_number() <= day }
}
