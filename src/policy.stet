// What the personnel team decides: the grades, each city's grade over time, and the terms of
// service.
import json { Json }
import time { Date }
import ./calendar { Months }
import ./timeline { Timeline }

pub type Name = Text where not it.is_blank(), "can't be blank"

pub type WeightedDays = Decimal(2)

// What one day counts for. The upper limit only keeps a total from overflowing.
pub type Weight = WeightedDays where 1 <= it <= 1_000_000
pub type TripPrice = WeightedDays where it > 0
pub type Credit = WeightedDays where it >= 0
pub type TourMonths = Months where it >= 1

pub data GradeTerms { weight: Weight, tour_months: TourMonths, credit_to_request: Credit = 0 }
pub data Grade { name: Name, terms: GradeTerms }
pub data City { name: Name, is_home: Bool, grades: Timeline<Grade> }

// A policy as it's written down. `Policy.new` checks that its parts agree.
pub data Draft {
  home: Name,
  weighted_days_per_trip: TripPrice,
  repayment_months: Months,
  credit_months: Months,
  grades: Map<Name, GradeTerms>,
  cities: Map<Name, Map<Date, Name>>,  // For each city, the grade that it has from each date on.
}

Draft is Json

pub type Policy {
  pub readonly weighted_days_per_trip: TripPrice,
  pub readonly repayment_months: Months,
  pub readonly credit_months: Months,
  pub readonly grades: List<Grade>,
  cities: Map<Name, Frozen<City>>,
}
  claim @grades.any(grade => grade.terms.credit_to_request == 0)

pub type Problem = unknown_home(Text) | unknown_grade(city: Text, grade: Text) | no_open_grade

Problem is Shown {
  fn text(self) -> Text {
    match self {
      :unknown_home(city) => "the home city, {city}, isn't among the cities"
      :unknown_grade(city, grade) => "{city} has the grade {grade}, which isn't among the grades"
      :no_open_grade => "every grade takes credit, so a new employee could request none"
    }
  }
}

pub fn Policy.new(draft: Draft) -> Policy {
  if not draft.cities.has(draft.home) { fail Problem.unknown_home(draft.home) }

  grades = draft.grades.map((name, terms) => Grade { name, terms })
  if not grades.any(grade => grade.terms.credit_to_request == 0) { fail Problem.no_open_grade }

  var cities = Map<Name, Frozen<City>>()
  for name, gradings in draft.cities { cities[name] = Frozen.of(draft.city(name, gradings)) }

  Policy {
    weighted_days_per_trip: draft.weighted_days_per_trip,
    repayment_months: draft.repayment_months,
    credit_months: draft.credit_months,
    grades,
    cities,
  }
}

fn Draft.city(self, name: Name, gradings: Map<Date, Name>) -> City {
  var grades = Timeline<Grade>.new()
  for grading in gradings.entry_list().sorted_by(each_grading => each_grading.key) {
    terms = @grades.get(grading.value) else fail Problem.unknown_grade(name, grading.value)
    grades.change(grading.key.day_number(), Grade { name: grading.value, terms })
  }

  City { name, is_home: name == @home, grades }
}

pub fn Policy.from_json(source: [u8]) -> Policy { Policy(json.decode_strict<Draft>(source)) }

pub fn Policy.city(self, name: Name) -> Frozen<City>? { @cities.get(name) }
