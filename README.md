# Overseas Posting Standing

This program is for a personnel team that rotates staff through offices abroad. The team gives it a
policy and each employee's history. It works out the home trips that each family member has earned
and taken, when the employee must rotate, which grades of post they may request next, and how much
of their moving costs they would have to repay. It's a library, with a small command that drives it.

## Running the command

The demo has [a policy](demo/policy.json) and [a staff file](demo/staff.json) with two records. This
is the shorter one. Tom asked for a move that cost 12,000, and resigned a year later.

    {
      "name": "Tom Reid",
      "events": [
        { "on": "2025-01-01", "type": "posting", "city": "São Paulo", "initiator": "employee", "cost": 12000 },
        { "on": "2026-01-01", "type": "separation", "initiator": "employee" }
      ]
    }

From this folder, build the command, and ask where everyone stands on a day:

    stet build
    tmp/main standing demo/policy.json demo/staff.json --on 2026-03-01

It prints this:

    Employee           Mere Tane
    Standing on        2026-03-01
    Post               Jakarta, since 2024-09-01
    Now in             Jakarta, grade C (at post)
    Must rotate        2027-03-01 (365 days left)
    May request        B, C, D (hardship credit 194.50)
    Still repayable    0.00
    Home trips         2 left (3 earned, 1 taken), and 42.50 weighted days toward the next
      Sam (home trip)  1 left (2 earned, 1 taken), and 442.75 weighted days toward the next
      Aroha (away)     0 left (0 earned, 0 taken), and 322.50 weighted days toward the next

    Employee     Tom Reid
    Standing on  2026-03-01
    Post         none, has left the service
    Fell due     6,000.00 on leaving São Paulo, 2026-01-01
    Home trips   0 left (0 earned, 0 taken), and 456.25 weighted days toward the next

Tom left halfway through the policy's 24 months of repayment, so half of his cost fell due. Each of
his 365 days counted for 1.25 at São Paulo's grade, which left him short of the 540 weighted days
that earn a trip.

A standing is as of the morning of its date, so that day's events have happened, and the day itself
isn't served yet. Later events are checked, and don't otherwise count.

To list the city and grade behind each day, write `days` in place of `standing`. With `--json`, either
command prints a line of JSON for each employee. That line has no `rotation` for a posting at home.

The exit code is 1 if the policy or a record is refused, 2 for a bad option or an unreadable file,
and 3 if output was lost. If the reader of a pipe stops early, SIGPIPE ends the command.

## Using the library

`Standing(policy, employee, date)` and `Statement(policy, employee, date)` return what `standing` and
`days` print. Get a policy from `Policy.from_json(bytes)` or `Policy(draft)`, and the employees from
`Staff.from_json(policy, bytes)`. That accepts just the staff files that the command does, and its
failure's `reasons()` are the command's refusals. None of these reads a file or a clock.

Start from [demo/example.stet](demo/example.stet), which this builds and runs:

    stet build demo/example.stet -o tmp/example && tmp/example

In another project, run `stet add DIR board/postings`, where DIR is this folder, and write
`import board/postings`. [postings.stet](postings.stet) lists all that it can use.

## What's proved

These hold of what `Standing` and `Statement` return, for every policy, history and date, and one
holds of a whole staff file. The claims read the history by [src/record.stet](src/record.stet), which
says what each event means.

A rule that compares two days or two histories takes the same policy for both.

Refusals
- A policy is accepted exactly when it lists its home city and every grade that a city has, and some
  grade takes no credit. Its terms are kept as written, and a city's grade on any day is the latest
  that it had been given by then.
- A history is accepted exactly when its dependents and events keep the rules under
  [What's refused](#whats-refused). A refusal names the first dependent who's listed twice, or the
  first event that breaks a rule, with its number and date.
- In a staff file that the command or `Staff.from_json` accepts, no day of service is in two records
  of the same name. That a file with no overlap or other fault is accepted is only tested.

Days
- From the first posting to the day before any separation, each of the employee's days has exactly
  one place: the home city during a home trip, or else the city of any temporary duty, or else of
  any evacuation, or else the post. No other day has one.
- Someone who's shown on temporary duty was sent to that city after every evacuation so far.
- A dependent's days are just those from their arrival until their departure, an evacuation, a new
  posting or a separation, less any on a home trip, and they count at the post.
- A posting never undoes an arrival of the same day. On that day the dependent is at the post or on a
  trip from it, unless their departure, an evacuation or a separation follows.
- Each of a person's days before a statement's date is in exactly one of its rows, with that day's
  city, reason, grade and weight. A day in the home city counts for 0.

Home trips
- Each person's weighted time is the sum of the weights of their own days abroad. Their trips earned
  and the time toward the next add up to it, with no whole trip held back.
- A trip is accepted only if the traveller's own earlier days have earned it, on top of those they've
  taken. Trips taken are those begun by the standing's morning. Taken and left add up to earned, and
  what's left is never negative.
- A day on a home trip adds nothing to the traveller's weighted time or hardship credit.
- Two accepted histories that differ only in one person's home trips give the same rotation date,
  the same amounts repayable and due, and the same trips and weighted time for everyone else.

Rotation and requests
- Each posting begins one tour, which the very next posting or separation ends. While the employee
  is in service, a standing shows their current tour, and where they are that day.
- Rotation is due on the first day that a tour abroad has reached the limit for its post's grade on
  that day, or on the furthest `until` of its extensions so far if that's later. The days left are
  counted to it.
- From an extension's day to the end of its tour, there's a rotation date, and it isn't before
  `until`.
- Adding an extension never brings rotation forward. It doesn't change the rotation date of another
  tour, or the one in a standing from before the extension's day.
- Someone who's posted to the same city as on the day before is on the same tour. They have the same
  rotation date too, unless an extension is dated that day.
- Hardship credit is the part of the weight above 1, for each day abroad in the last `credit_months`.
  The grades that may be requested are those that it reaches. There's always one, and more credit
  never closes one.

Relocation costs
- A repayment arises only if the employee both asked for that tour's move and chose to end it. The
  cost of an ordered move is never repayable.
- Nothing falls due for a move to a post that another posting replaced on the same day.
- Once a tour has had an evacuation, nothing is repayable for its move, and nothing falls due when it
  ends. An evacuation never changes what's owed for another tour's move.
- What's repayable is exactly what NOTES.md says, to the cent, and all that has fallen due is listed
  once.
- What's repayable is never more than the move cost, and is nothing once rotation is due. During a
  tour, it never rises from one day to the next.

No input makes the command or the library overflow or panic. That doesn't cover running out of
memory.

## What's only tested

The proofs begin with a `Draft` and each `Employee` that was read, and end with a `Standing` or a
`Statement`. On either side, examples cover reading the JSON files, which includes refusing an unknown
or missing field, and the printed reports, their JSON and the exit codes. They also cover the reason
that's given for refusing an event or a policy, including how far short a traveller is.

Generated staff files show that the command and `Staff.from_json` give the same answers: they name
every record that has a fault or an overlap, in order, and no other, and then report on nobody.

A model that lives through a career a day at a time, and shares nothing with the claims, checks whole
standings and statements on generated histories. Only tests show that a statement's rows are in date
order, and that like days next to each other share a row.

## The policy file

The policy is a JSON object with these fields. [demo/policy.json](demo/policy.json) is an example.

| Field | Meaning |
|-|-|
| `home` | The head office's city. Days there earn nothing, and a posting there has no limit. |
| `weighted_days_per_trip` | The weighted days abroad that earn one person one home trip. |
| `repayment_months` | How long the cost of a requested move takes to wind down to nothing. |
| `credit_months` | How long hardship credit lasts. |
| `grades.*.weight` | What a day counts for. The part above 1 is also hardship credit. |
| `grades.*.tour_months` | The longest tour at a post of this grade. |
| `grades.*.credit_to_request` | The credit needed to request this grade. It's 0 if left out, and some grade must take 0. |
| `cities` | For each city, the grade that it has from each date on. |

## The staff file

The staff file is a JSON list of records, like [demo/staff.json](demo/staff.json). Each record has
the employee's `name`, the names of any `dependents`, and their `events` in date order. Every event
has a date, `on`, and a `type`, which decides its other fields.

| Type | Fields | Effect |
|-|-|-|
| `posting` | `city`, `initiator`, `cost` (0 if left out) | Begins a tour. Ends any temporary duty or evacuation, and the family's stay at the old post. |
| `temporary_duty` | `city` | The employee's days go to that city, until `temporary_duty_end`. The family stays at the post. |
| `evacuation` | `city` | The employee's days go to that city, until `evacuation_end`. The family leaves the post. What's still repayable for this tour's move is cancelled for good. |
| `arrival`, `departure` | `name` | A dependent begins or stops living at the post. |
| `home_trip` | `name` (the employee if left out) | Spends one of that person's trips. Until it ends, the employee's days go to the home city, or the dependent isn't living at the post. |
| `home_trip_end` | `name` (the employee if left out) | That person is back at the post, or the employee is in the city of an evacuation that's on. |
| `extension` | `until` | From its day, this tour's rotation date is `until`, unless the post's grades or another extension give a later one. It moves nobody. |
| `separation` | `initiator` | The employee leaves the service. |

`initiator` is `employer` for a move that was ordered, and `employee` for one that was asked for.

[NOTES.md](NOTES.md) has the finer rules about what each event does.

## What's refused

If any record is refused, the command names the first fault in each such record, and reports on
nobody. In both files, an unknown field is refused, and so is a missing one that has no default.
Names have to match exactly.

**A history** has to begin with a posting, and nothing may follow a separation. It may not list a
dependent twice. Any event is refused if it's dated before the one above it, if it names a dependent
who isn't listed or a city that has no grade on that day, or if it ends something that isn't going
on. A posting, temporary duty or an evacuation may not be to the city of the current post.

**A posting** is refused if there's already one on its day, so to correct a posting, edit it. That
also stops a posting away and back on one day from restarting a tour. A posting is refused too if an
arrival is listed above it on its day, so list a family's arrivals below the posting that they join.

**An arrival** is refused if the post is evacuated, or if that dependent already lives there or is on
a home trip from it.

**An evacuation** is always of the post, so one is refused during temporary duty. If the city of duty
was evacuated, record a second `temporary_duty`. If the post was, end the duty, record the evacuation,
and begin the duty again if it goes on.

**A home trip** is refused if the employee is posted at home, or if the home city has no grade that
day. It's refused if the traveller is on a trip already, is the employee on temporary duty, or is a
dependent who isn't living at the post. The traveller also needs a whole trip of their own left on
that morning, or the reason says how many weighted days they're short. To ask whether a family may
fly home, book their trips. One that's dated after the standing is checked against what's earned and
spent by its own day, and doesn't count as taken yet.

**An extension** is refused if the employee is posted at home, even while on duty abroad, or if
`until` isn't after the event's own day.

**A record** is refused if it shares a day of service with one above it of exactly the same name, so
two people who serve at once need different names. Service runs from the first posting to the day
before any separation, even past the standing's date. Someone who's rehired gets a second record,
which may begin on the day that they left. A record that's refused only for an overlap is still
compared with those below it, but one with a fault of its own is compared with none.

## Limits

Changing the files
- **The policy's terms and `home` have no dates,** and only a city's grades do. So changing the policy
  can change past answers, even an amount that has already fallen due, and so can correcting a
  history. Changing `home` turns past days at the old one into days abroad.
- **A change can leave an old trip unearned, and so refused.** Every run checks every trip again, so
  a higher `weighted_days_per_trip`, a lower weight or a corrected date can refuse one that was taken
  years ago. The command then reports on nobody until that's mended.

Tours
- An extension that's booked ahead goes to whichever tour its day falls in. It has no limit on its
  length, and a later one can't shorten it, so a mistaken one has to be edited.
- An extension can put off the day on which a cost is cancelled, but a late one never brings the cost
  back. So someone may owe more with a prompt extension than with a late one, or with none.
- Temporary duty has no limit of its own, even for someone who's posted at home.
- A brief regrading can end a tour. A rotation that has fallen due stays due when the old grade comes
  back, unless the tour is extended.
- A return after a single day posted elsewhere is accepted, and begins a new tour with its full limit.

Records
- Someone who's rehired starts from nothing. Their second record has none of the first one's trips,
  weighted time or hardship credit.
- A copy of a record isn't caught if its name is spelt another way.
- A record whose posting and separation are on one day has no day of service, so a copy of it isn't
  caught either. If the employee asked for both, each copy shows the move's whole cost as due.
- Payments aren't recorded, so what has fallen due stays listed. All amounts are in one currency.

The library
- `json.decode` skips a misspelt field, so read a staff file with `Staff.from_json`.
- An `Employee` that's built in code is checked by itself, and compared with no other.

Sizes
- A staff file has to be smaller than 1 GiB.
- So that every total and date can be written, a weight is 1 to 1,000,000, a term is at most 1,200
  months, and an event's date and an extension's `until` come before the year 9900. Weights, credit
  and money have two decimal places.
