// Words the library's answers for people.
import unicode
import ./assignment { Reason }
import ./leave { Leave }
import ./standing { CurrentTour, Rotation, Standing }

// Every name goes through `format_table`, which makes control characters harmless.
pub fn of_standing(found: Standing) -> Text {
  var facts: List<List<Text>> = [["Employee", found.name], ["Standing on", "{found.on}"]]
  match found.service {
    :not_yet_posted => facts.push(["Post", "none yet"])
    :serving(tour) => facts.append(tour_facts(tour))
    :separated => facts.push(["Post", "none, has left the service"])
  }

  for due in found.repayments {
    facts.push(["Fell due", "{due.amount.text().with_commas()} on leaving {due.post}, {due.on}"])
  }

  facts.push(["Home trips", describe_leave(found.leave)])
  for dependent in found.dependents {
    presence = if dependent.is_at_post { "at post" } else { "away" }
    facts.push(["  {dependent.name} ({presence})", describe_leave(dependent.leave)])
  }

  unicode.format_table(facts, [])
}

fn tour_facts(tour: CurrentTour) -> List<List<Text>> {
  now = tour.whereabouts
  [
    ["Post", "{tour.post}, since {tour.since}"],
    ["Now in", "{now.city}, grade {now.grade} ({describe_reason(now.reason)})"],
    ["Must rotate", describe_rotation(tour.rotation)],
    ["May request", "{tour.may_request.join(", ")} (hardship credit {tour.hardship_credit})"],
    ["Still repayable", tour.repayable.text().with_commas()],
  ]
}

table describe_reason(reason: Reason) -> Str {
  :posting        => "at post"
  :temporary_duty => "temporary duty"
  :evacuation     => "evacuated"
}

fn describe_rotation(rotation: Rotation?) -> Text {
  Rotation { due, days_left } = rotation else return "no limit at home"
  if days_left == 0 { return "{due} (today)" }
  "{due} ({days_left.abs().with_noun("day", "days")} {if days_left > 0 { "left" } else { "overdue" }})"
}

fn describe_leave(earned: Leave) -> Text {
  "{earned.trips_earned} earned, and {earned.toward_next_trip} weighted days toward the next"
}
