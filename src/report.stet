// Words the library's answers for people.
import unicode
import ./assignment { Reason }
import ./leave { Leave }
import ./standing { CurrentTour, Rotation, Standing }
import ./statement { Statement, Stay }

// Every name goes through `format_table`, which makes control characters harmless.
pub fn of_standing(found: Standing) -> Text {
  var facts: List<List<Text>> = [["Employee", found.name], ["Standing on", "{found.on}"]]
  match found.service {
    :not_yet_posted => facts.push(["Post", "none yet"])
    :serving(tour) => facts.append(tour_facts(tour))
    :separated => facts.push(["Post", "none, has left the service"])
  }

  for due in found.repayments {
    facts.push(["Fell due", "{due.amount.text().with_commas()} on leaving {due.post}, {due.on}"])
  }

  facts.push(["Home trips", describe_leave(found.leave)])
  for dependent in found.dependents {
    presence = if dependent.is_at_post {
      "at post"
    } else if dependent.is_on_home_trip {
      "home trip"
    } else {
      "away"
    }

    facts.push(["  {dependent.name} ({presence})", describe_leave(dependent.leave)])
  }

  unicode.format_table(facts, [])
}

fn tour_facts(tour: CurrentTour) -> List<List<Text>> {
  now = tour.whereabouts
  [
    ["Post", "{tour.post}, since {tour.since}"],
    ["Now in", "{now.city}, grade {now.grade} ({describe_reason(now.reason)})"],
    ["Must rotate", describe_rotation(tour.rotation)],
    ["May request", "{tour.may_request.join(", ")} (hardship credit {tour.hardship_credit})"],
    ["Still repayable", tour.repayable.text().with_commas()],
  ]
}

table describe_reason(reason: Reason) -> Str {
  :posting        => "at post"
  :temporary_duty => "temporary duty"
  :evacuation     => "evacuated"
  :home_trip      => "home trip"
}

fn describe_rotation(rotation: Rotation?) -> Text {
  Rotation { due, days_left } = rotation else return "no limit at home"
  if days_left == 0 { return "{due} (today)" }
  "{due} ({days_left.abs().with_noun("day", "days")} {if days_left > 0 { "left" } else { "overdue" }})"
}

fn describe_leave(earned: Leave) -> Text {
  "{earned.trips_left} left ({earned.trips_earned} earned, {earned.trips_taken} taken), "
    + "and {earned.toward_next_trip} weighted days toward the next"
}

pub fn of_statement(found: Statement) -> Text {
  var rows: List<List<Text>> = [
    ["Who", "From", "Through", "City", "Why", "Grade", "Days", "Weighted"],
  ]
  rows.append(stay_rows(found.name, found.stays))
  for dependent in found.dependents {
    rows.append(stay_rows("  {dependent.name}", dependent.stays))
  }

  unicode.format_table(rows, [:left, :left, :left, :left, :left, :left, :right, :right])
}

fn stay_rows(who: Str, stays: [Stay]) -> List<List<Text>> {
  if stays.is_empty() { return [[who, "no days"]] }
  var rows = List<List<Text>>()
  for stay in stays {
    rows.push([
      who,
      "{stay.first}",
      "{stay.last}",
      stay.city,
      describe_reason(stay.reason),
      stay.grade,
      "{stay.days}",
      "{stay.weighted_days}",
    ])
  }

  rows
}
