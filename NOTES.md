# Notes

## Open questions for the owner
1. **Can the cost of an ordered move ever be repayable?** "A move ordered by the employer never
   creates a repayment" may mean the move in or the move out. Both are honored, so someone who
   resigns a week after an ordered move owes nothing.
2. **Whose days are those of an evacuation or of temporary duty?** They belong to the city where the
   employee is, at its grade. Some services let evacuees keep the grade of the post that they left.
3. **What decides the grades that someone may request?** The spec gives no rule. Here, recent
   hardship earns credit, and the policy says how much credit each grade takes.
4. **Does a family follow the employee by itself?** No. After each posting and each evacuation, a
   dependent earns nothing until their arrival is recorded. One who stays on at the old post, say to
   finish a school year, earns nothing there, and recording their departure from it is refused.
5. **Should someone pay for asking to leave an evacuated post?** They do now, though the employer
   has already ordered them out of it. An evacuation could waive the cost for as long as it lasts.
6. **Can a tour be extended or renewed?** Not now: a posting to the current post is refused, so
   whoever stays on is shown as overdue.
7. **Does temporary duty have a limit?** It has none of its own, so someone who's posted at home
   can spend years on duty in the hardest city, and never be due to rotate.
8. **Should a standing take off trips taken and money paid back?** The spec's history has neither,
   so it shows all that was earned and all that fell due. Balances would take two more events.
9. **Should a standing for a past day use regradings that came after it?** Its rotation date does,
   so an old report can change when it's run again. Otherwise a planned regrading gives no warning.

## Rules that must always hold
1. Each day of my service belongs to exactly one post, at the grade that it had on that day.
2. A move that my employer ordered never makes me repay anything.
3. My dependents earn home trips only for the days on which they lived at my post.
4. No time that I served is lost or counted twice when it's turned into home trips.
5. I never have to repay more than my move cost, and staying longer never raises the amount.
6. I'm due to rotate on the first day that my tour has reached its limit, and no sooner.
7. There's always a grade that I may request, and more hardship credit never takes one away.
8. My tour's limit never starts again unless I was posted somewhere else for at least a day.

## Other rules
Days
- A standing is as of the morning of its date: that day's events have happened, and the day itself
  isn't served yet. A day of travel belongs to the destination.
- Events on one day happen in the order listed.
- Temporary duty comes before an evacuation while both are on. A second one of either moves the
  employee on to its city. Record an evacuation of the family alone as departures.

Home trips
- Each person's time carries over from post to post, and never lapses. Trips taken aren't recorded,
  so the count is of those earned in the whole career.

Rotation and requests
- A tour runs in calendar months, through temporary duty and evacuation. A term that would end past
  the end of a month ends on its last day.
- A regrading moves the rotation date, even if it's dated after the standing, but never to before
  the regrading. A rotation that has fallen due stays due.
- An overdue employee keeps earning at the post.
- Requests go by the credit on the day of the standing. A posting doesn't spend credit, and a
  recorded posting is accepted whatever the credit was.

Relocation costs
- A cost winds down evenly by calendar day, rounded down to the cent. Weights don't apply, so being
  evacuated to an easier city can't raise it. If the tour's limit on its first day is shorter than
  the repayment term, the cost winds down over that.
- Resigning, or moving at one's own request, makes the rest due. An ordered posting or a dismissal
  cancels it for good. A requested move to the home city is repayable like any other.
- Payments aren't recorded, so what has fallen due stays listed. All amounts are in one currency.

Refusals
- Events after the day of the standing are checked, and don't otherwise count.
- A history begins with a posting, and nothing follows a separation. Someone who's rehired gets a
  second record, so two records may have the same name. Two dependents of one employee may not.
- An event is refused if it names an unlisted dependent, a city that has no grade on that day, or
  the city of the current post; if it ends something that isn't going on; or if a dependent arrives
  twice, or at an evacuated post. Names must match exactly, and unknown fields are refused.
- A posting is also refused if its city was the employee's post on the day before, whoever wanted it
  and whatever events come between.
- If any history is refused, the command names the first fault in each, and reports on nobody.
  Its fields are read before its events are checked. Employees and events are numbered from 1, but
  a field's path, such as `[0].events[2].cost`, counts from 0.
- A staff file is refused as a whole if it isn't a list in JSON, or has 1 GiB or more.
- So that every total and date can be written, a weight is 1 to 1,000,000, a term is at most 1,200
  months, and events come before the year 9900. Weights, credit and money have two decimal places.
