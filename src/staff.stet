// Reads a staff file, for the command and for other programs alike.
import json { Json }
import ./calendar { Day }
import ./career { Career, Refusal }
import ./history { Change, Employee, Event }
import ./overlaps { Spell }
import ./policy { Name, Policy }
import ./record { Record }

// The records of a staff file that was accepted, in the order listed.
pub type Staff { pub readonly employees: List<Employee> }

pub type Problem = not_a_list(json.Error) | refused_records(List<RefusedRecord>)

// Records are numbered from 1. There's a name if that much of the record can be read.
pub data RefusedRecord { number: Int, name: Name?, fault: Fault }

pub type Fault = bad_field(json.Error) | bad_history(Refusal) | overlaps(number: Int)

// A reason for each record that's refused, or one for the whole file.
pub fn Problem.reasons(self) -> List<Text> {
  match self {
    :not_a_list(e) => ["staff: {e}"]
    :refused_records(records) => records.map(refused => "{refused}")
  }
}

Problem is Shown {
  fn text(self) -> Text { @reasons().join("\n") }
}

RefusedRecord is Shown {
  fn text(self) -> Text {
    who = if @name is some(name) { "employee {@number}, {name}" } else { "employee {@number}" }
    match @fault {
      // The error's own text is for logs, and hides the name of an unknown field.
      :bad_field(e) => "{who}: \"{e.path}\": {e.reason}"
      :bad_history(refusal) => "{who}: {refusal}"
      :overlaps(number) => "{who}: overlaps employee {number}, "
        + "whose record has the same name and shares a day of service"
    }
  }
}

// Accepts just the files that the command does, and gives the same refusals.
pub fn Staff.from_json(policy: Policy, source: [u8]) -> Staff fails Problem {
  claim if succeeds {
    every employee in result.employees { record.is_valid(policy, employee) }
  }

  claim if succeeds { count_no_day_twice(policy, result.employees) }

  Staff { employees: answer_each(policy, parse(source), checked) }
}

fn checked(policy: Policy, employee: Employee) -> Employee fails Refusal {
  claim if succeeds {
    record.is_valid(policy, employee) and identical(result, employee)
  }

  _ = Career(policy, employee)
  employee
}

// Leaves each record to be read by itself, so that a fault in one can't hide one in another.
const list_only = json.Options { max_depth: 1, keep_deeper_raw: true }

// This is a step of its own so that a large file's bytes can be freed before it's answered.
internal fn parse(source: [u8]) -> json.Doc fails Problem {
  json.parse_with(source, list_only) catch e { fail Problem.not_a_list(e) }
}

// Returns everyone's answer, or else names every record that's refused. A list with people missing
// could be taken for a whole one. It's `answer` that refuses a history which makes no sense, so the
// command needn't go through each one twice, or hold them all.
internal fn answer_each<T: Owned>(
  policy: Policy,
  document: json.Doc,
  answer: pure fn(Policy, Employee) -> T fails Refusal,
) -> List<T> fails Problem {
  claim if succeeds {
    any employees: List<Employee> {
      count_no_day_twice(policy, employees)
        and employees.size == result.size
        and every at, employee in employees {
          answer(policy, employee) returns given and identical(given, result[at])
        }
    }
  }

  records = document.root().items() catch e { fail Problem.not_a_list(e) }

  var sound = List<SoundRecord<T>>(), refused = List<RefusedRecord>()
  for at, written in records.list() {
    invariant have_own_spells(sound, policy, at + 1)
    invariant every one in sound {
      answer(policy, one.employee) returns given and identical(given, one.answer)
    }

    sound.push(answer_record(policy, at + 1, written, answer)) catch refusal {
      refused.push(refusal)
    }
  }

  refused.append(overlapping(sound))
  if not refused.is_empty() {
    fail Problem.refused_records(refused.sorted_by(one => one.number))
  }

  spec employees = sound.map(one => one.employee)
  prove count_no_day_twice(policy, employees)
  answers = answers_of(sound)
  prove every at, employee in employees {
    answer(policy, employee) returns given and identical(given, answers[at])
  }

  answers
}

// A record that has no fault of its own. It may still overlap another.
data SoundRecord<T: Owned> { employee: ProofOnly<Employee>, spell: Spell?, answer: T }

fn answer_record<T: Owned>(
  policy: Policy,
  number: Int,
  written: json.Node,
  answer: pure fn(Policy, Employee) -> T fails Refusal,
) -> SoundRecord<T> fails RefusedRecord {
  employee = written.decode_strict<Employee>() catch e {
    fail RefusedRecord { number, name: name_in(written), fault: :bad_field(e) }
  }

  given = answer(policy, employee) catch refusal {
    fail RefusedRecord { number, name: employee.name, fault: :bad_history(refusal) }
  }

  SoundRecord { employee: proof_only(employee), spell: spell_of(number, employee), answer: given }
}

// Refuses each record that shares a day of service with one above it of the same name.
fn overlapping<T: Owned>(sound: [SoundRecord<T>]) -> List<RefusedRecord> {
  claim if result.is_empty() {
    every one in sound {
      every other in sound {
        if one.spell is some(above) and other.spell is some(below) {
          not overlaps.overlap(above, below)
        }
      }
    }
  }

  spells = sound.filter_map(one => one.spell)
  found = overlaps.find(spells)
  spells.filter_map(spell => {
    above = try found.get(spell.number)
    RefusedRecord { number: spell.number, name: spell.name, fault: :overlaps(above) }
  })
}

// `map` would copy each answer, and together they may be most of the program's memory.
fn answers_of<T: Owned>(take sound: List<SoundRecord<T>>) -> List<T> {
  claim result.size == (old sound).size
    and every at, given in result { identical(given, (old sound)[at].answer) }

  var answers = List<T>()
  for one in take sound { answers.push(take one.answer) }
  answers
}

data Named is Json { name: Name }

fn name_in(written: json.Node) -> Name? {
  named = written.decode<Named>() catch _ { return none }
  named.name
}

// The days from the first posting up to any separation. There's no spell without a posting.
fn spell_of(number: Int, employee: Employee) -> Spell? {
  claim if result is some(spell) { spell.number == number and spell.name == employee.name }
  claim every policy: Policy { is_service_in(result, Record(policy, employee)) }

  from = try earliest(employee.events, change => change is :posting(_))
  until = earliest(employee.events, change => change is :separation(_))
  Spell { number, name: employee.name, from, until }
}

// The first day with such an event.
fn earliest(events: [Event], is_wanted: pure fn(Change) -> Bool) -> Day? {
  claim every event in events {
    if is_wanted(event.change.value) { result is some(day) and day <= event.on.day_number() }
  }

  claim if result is some(day) {
    any event in events {
      is_wanted(event.change.value) and day == event.on.day_number()
    }
  }

  var first: Day? = none
  for event in events {
    if not is_wanted(event.change.value) { continue }
    day = event.on.day_number()
    first = min(first else day, day)
  }

  first
}

spec fn is_service_in(spell: Spell?, recorded: Record) -> Bool {
  opaque

  every day: Day {
    (spell is some(served) and served.has(day)) == recorded.is_in_service(day)
  }
}

// No day is counted in two records under one name.
spec fn count_no_day_twice(policy: Policy, employees: [Employee]) -> Bool {
  every at, below in employees {
    every earlier in 0..at {
      employees[earlier].name != below.name or every day: Day {
        not (Record(policy, employees[earlier]).is_in_service(day)
          and Record(policy, below).is_in_service(day))
      }
    }
  }
}

// Each spell is its own record's, and they're numbered in order, below `next_number`.
spec fn have_own_spells<T: Owned>(
  sound: [SoundRecord<T>],
  policy: Policy,
  next_number: Int,
) -> Bool {
  every at, one in sound {
    is_service_in(one.spell, Record(policy, one.employee))
      and if one.spell is some(spell) {
        spell.name == one.employee.name and spell.number < next_number and every earlier in 0..at {
          if sound[earlier].spell is some(above) { above.number < spell.number }
        }
      } else {
        true
      }
  }
}
