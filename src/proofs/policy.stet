// Why a timeline with an entry for each grading gives each day the latest one.
part of policy

proof fn lists_gradings(draft: Draft, grades: Timeline<Grade>, gradings: Map<Date, Name>) {
  require every from, _ in gradings {
    any entry in grades.entries { entry.from == from.day_number() }
  }

  require every entry in grades.entries {
    draft.grades.get(entry.value.name) == entry.value.terms and any from, grade in gradings {
      grade == entry.value.name and entry.from == from.day_number()
    }
  }

  claim draft.is_graded_as(grades, gradings)

  prove every day: Day {
    if grades.on(day) is some(grade) {
      draft.grades.get(grade.name) == grade.terms
        and any from, name in gradings { name == grade.name and is_latest_by(day, from, gradings) }
    }
  }
}
