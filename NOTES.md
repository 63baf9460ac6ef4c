# Notes

## Rules that must always hold
1. Each day of my service belongs to exactly one post, at the grade that it had on that day.
2. A move that my employer ordered never makes me repay anything.
3. My dependents earn home trips only for the days on which they lived at my post.
4. No time that I served is lost or counted twice when it's turned into home trips.
5. I never have to repay more than my move cost, and staying longer never raises the amount.
6. I'm due to rotate on the first day that my tour has reached its limit, or on the furthest date that
   it's been extended to if that's later, and no sooner.
7. There's always a grade that I may request, and more hardship credit never takes one away.
8. My tour's limit never starts again unless I was posted somewhere else for at least a day.
9. Once I've been evacuated from a post, I never owe anything for the move that began that tour.
10. An evacuation never changes what I owe for any other move.
11. I never take a trip that I haven't earned myself by that day, and my trips taken and left always
    add up to those I've earned.
12. No day on a home trip earns the traveller anything.
13. A home trip never changes the rotation date, what's owed, or anyone else's trips.
14. Once my tour is extended, I'm not due to rotate from it before the agreed date.
15. An extension never brings my rotation forward, or changes that of another tour.
16. I'm never shown on temporary duty that began before an evacuation.
17. I never repay a move to a post that another posting replaced on the same day.
18. No day is counted in two records under my name.
19. A posting never silently undoes an arrival of the same day.
20. A late extension never brings back a cost of mine that was cancelled.

## Other rules
Days
- A standing is as of the morning of its date: that day's events have happened, and the day itself
  isn't served yet. A day of travel belongs to the destination.
- Events on one day happen in the order listed.
- An employee's days belong to the city where they are, at its grade.
- Temporary duty may begin during an evacuation, and comes first while both are on. A second one of
  either moves the employee on to its city. Record an evacuation of the family alone as departures.
- After each posting and each evacuation, a dependent earns nothing until their arrival is recorded.
  One who stays on at the old post earns nothing there, and their departure from it is refused.

Home trips
- Each person's time carries over from post to post, and never lapses. A rehired person's second record
  starts with no trips, time or credit.
- The policy's `home` has no dates, so changing it makes past days at the old one days abroad.
- A `home_trip` spends one of the traveller's own trips, even if it ends on the day that it begins,
  and leaves their time toward the next alone. It counts as taken from the morning of its day.
- The employee's days on a trip belong to the home city. An evacuee may go, and an evacuation may
  begin or end meanwhile, with its usual effects. The trip comes first while both are on.
- Temporary duty, a posting or a separation also ends the employee's trip.
- A dependent on a trip isn't living at the post, and their `home_trip_end` puts them back there.
  Their departure, an evacuation, a posting or a separation ends the trip and leaves them away.
- Each person travels by themselves, so a dependent may go while the employee is on temporary duty,
  or arrive while the employee is on a trip. A trip has no limit on its length.
- A `name` of `null` on either event is no name, so the event is about the employee.

Rotation and requests
- A tour runs in calendar months, through temporary duty, evacuation and home trips. A term that
  would end past the end of a month ends on its last day.
- A regrading moves the rotation date, even if it's dated after the standing, but never to before
  the regrading. A rotation that has fallen due stays due, unless the tour is extended.
- Whoever stays on past their rotation date is overdue, and keeps earning at the post.
- An extension counts from the morning of its day, even for someone who's overdue. It's accepted even
  if it changes nothing. It moves nobody, and ends no temporary duty, evacuation or home trip. On a
  day with a posting, the order of the events decides which tour it's in.
- An extension has no limit on its length, and a later one can't shorten it. One that's booked ahead
  goes to whichever tour its day falls in.
- Temporary duty has no limit of its own, even for someone who's posted at home.
- Requests go by the credit on the day of the standing. A posting doesn't spend credit, and a
  recorded posting is accepted whatever the credit was.

Relocation costs
- Neither an ordered move in nor an ordered move out is ever repaid.
- A cost winds down evenly by calendar day, rounded down to the cent. Weights don't apply. If the
  tour's limit on its first day is shorter than the repayment term, the cost winds down over that.
  An extension doesn't lengthen that term.
- The rest is cancelled for good on the first morning that rotation is due. An extension that's dated
  on or before that day puts this off with the rotation. A later one doesn't bring the cost back, so
  prompt paperwork can leave someone owing more than late paperwork would.
- Resigning, or moving at one's own request, makes the rest due. An ordered posting or a dismissal
  cancels it for good. A requested move to the home city is repayable like any other.
- An evacuation cancels the rest for good, from its day to the end of that tour. Every one counts,
  even one that ends on the day that it begins. On a day with a posting, the order of the events
  decides which tour it's in.
- Temporary duty and a family's departures cancel nothing.
- Payments aren't recorded, so what has fallen due stays listed. All amounts are in one currency.

Refusals
- Events after the day of the standing are checked, and don't otherwise count.
- A history begins with a posting, and nothing follows a separation. Someone who's rehired gets a
  second record, so two records may have the same name. Two dependents of one employee may not.
- An event is refused if it names an unlisted dependent, a city that has no grade on that day, or
  the city of the current post; if it ends something that isn't going on; or if a dependent arrives
  twice, or at an evacuated post. Names must match exactly, and unknown fields are refused.
- A posting is also refused for the first of these that holds, whoever wanted it and whatever events
  come between: its city was the employee's post on the day before; there's already a posting on its
  day; or any arrival is listed above it on its day. A separation on the day of a posting is accepted,
  and a resignation then makes a requested move's whole cost due.
- An evacuation that has none of those faults is refused during temporary duty, even a second one.
- A `home_trip` is refused for the first of these that holds: the employee is posted at home; the home
  city has no grade that day; the traveller is on a trip already; the traveller is the employee on
  temporary duty, or a dependent who isn't living at the post; or the traveller has no whole trip
  left that morning, when the reason says how many weighted days they're short.
- A trip after the day of the standing is checked against what's earned and spent by its own day.
- A dependent's arrival during their trip is refused, as is a `home_trip_end` for someone who isn't
  on a trip, even if another event ended it.
- An `extension` is refused if the employee is posted at home, even while on duty abroad, or else if
  its `until` isn't after its own day.
- A record is refused if it shares a day of service with one above it of exactly the same name, even
  one that's refused for an overlap itself. The reason names any one of those. Service runs from the
  first posting to the day before any separation, even past the standing's date. A record with a
  fault of its own is named for that alone, and compared with none.
- If any history is refused, the command names the first fault in each, and reports on nobody.
  Its fields are read before its events are checked. Employees and events are numbered from 1, but
  a field's path, such as `[0].events[2].cost`, counts from 0.
- The library's reader accepts just the staff files that the command does, with the same refusals.
- A staff file is refused as a whole if it isn't a list in JSON, or has 1 GiB or more.
- So that every total and date can be written, a weight is 1 to 1,000,000, a term is at most 1,200
  months, and an event's date and an extension's `until` come before the year 9900. Weights, credit
  and money have two decimal places.
