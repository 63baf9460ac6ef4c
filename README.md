# Overseas Posting Standing

A library, with a small command that drives it. From a personnel team's policy and each employee's
history, it works out the home trips that each family member has earned, when the employee must
rotate, which grades of post they may request next, and the relocation costs still repayable.
[NOTES.md](NOTES.md) has the open questions and the finer rules.

## The command

    stet build
    tmp/main standing demo/policy.json demo/staff.json --on 2026-03-01
    tmp/main days demo/policy.json demo/staff.json --on 2026-03-01

`standing` prints this for each employee, and `days` lists the post and grade behind each day.

    Employee         Mere Tane
    Standing on      2026-03-01
    Post             Jakarta, since 2024-09-01
    Now in           Jakarta, grade C (at post)
    Must rotate      2027-03-01 (365 days left)
    May request      B, C, D (hardship credit 205.00)
    Still repayable  4,600.00
    Home trips       3 earned, and 74.00 weighted days toward the next
      Sam (at post)  2 earned, and 483.25 weighted days toward the next
      Aroha (away)   0 earned, and 322.50 weighted days toward the next

With `--json`, either prints a line of JSON for each employee, which has no `rotation` for a
posting at home. The exit code is 1 if the policy or a history is refused, 2 for a bad option or an
unreadable file, and 3 if output was lost. If the reader of a pipe stops early, SIGPIPE ends it.

## The library

`Standing(policy, employee, date)` and `Statement(policy, employee, date)` return what the two
commands print. Get a policy from `Policy.from_json(bytes)` or `Policy(draft)`. None of them reads a
file or a clock. Start from [demo/example.stet](demo/example.stet):

    stet build demo/example.stet -o tmp/example && tmp/example

## The policy

See [demo/policy.json](demo/policy.json).

| Field | Meaning |
|-|-|
| `home` | The head office's city. Days there earn nothing, and a posting there has no limit. |
| `weighted_days_per_trip` | The weighted days abroad that earn one person one home trip. |
| `repayment_months` | How long the cost of a requested move takes to wind down to nothing. |
| `credit_months` | How long hardship credit lasts. |
| `grades.*.weight` | What a day counts for. The part above 1 is also hardship credit. |
| `grades.*.tour_months` | The longest tour at a post of this grade. |
| `grades.*.credit_to_request` | The credit needed to request this grade. It's 0 if left out, and some grade must take 0. |
| `cities` | For each city, the grade that it has from each date on. |

## The staff

See [demo/staff.json](demo/staff.json). Each employee has a `name`, any `dependents`, and `events`
in date order. An event has a date, `on`, and a `type`.

| Type | Fields | Effect |
|-|-|-|
| `posting` | `city`, `initiator`, `cost` (0 if left out) | Begins a tour. Ends any temporary duty or evacuation, and the family's stay at the old post. |
| `temporary_duty` | `city` | The employee's days go to that city, until `temporary_duty_end`. The family stays at the post. |
| `evacuation` | `city` | The employee's days go to that city, until `evacuation_end`. The family leaves the post. |
| `arrival`, `departure` | `name` | A dependent begins or stops living at the post. |
| `separation` | `initiator` | The employee leaves the service. |

`initiator` is `employer` for a move that was ordered, and `employee` for one that was asked for.

## What's proved

- Each day of service is counted exactly once, in one city, at the grade that the city had that day.
  A person's weighted time is the sum of the weights of their days abroad.
- A dependent's days are just those from their arrival until their departure, an evacuation, a new
  posting or a separation, and they count at the post.
- Trips earned and the time toward the next add up to the weighted time, with no whole trip held back.
- A repayment arises only if the employee both asked for a move and chose to end that tour. The
  cost of an ordered move is never repayable.
- What's repayable is never more than the move cost, never rises with time, and is nothing once
  rotation is due.
- Rotation is due on the first day that a tour abroad has reached the limit of its post's grade.
- The grades that may be requested are those that the credit reaches. There's always one, and more
  credit never closes one.

## What's only tested

A model that lives through a career a day at a time checks whole standings, on generated histories.
That covers loading each city's grades from the policy, which city an event sends someone to, which
move ends which tour, the exact amount to repay, which days are recent enough for credit, and putting
the proved figures into a standing.
It and the examples check which histories are refused. Examples cover reading the files, the rows
of `days` and the printed reports. Overflow and indexes that aren't proved safe are checked at run time.
