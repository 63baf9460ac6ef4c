# Notes

## Rules that must always hold
1. Each day of my service belongs to exactly one post, at the grade that it had on that day, and is
   never counted in two records under my name.
2. A move that my employer ordered never makes me repay anything.
3. My dependents earn home trips only for the days on which they lived at my post.
4. No time that I served is lost or counted twice when it's turned into home trips.
5. I never have to repay more than my move cost, and staying longer never raises the amount. Not even
   a late extension brings back a cost that was cancelled.
6. I'm due to rotate on the first day that my tour has reached its limit, or on the furthest date that
   it's been extended to if that's later, and no sooner. An extension never brings my rotation
   forward, or changes that of another tour.
7. There's always a grade that I may request, and more hardship credit never takes one away.
8. My tour's limit never starts again unless I was posted somewhere else for at least a day.
9. Once I've been evacuated from a post, I never owe anything for the move that began that tour. An
   evacuation never changes what I owe for any other move.
10. I never take a trip that I haven't earned myself by that day, and my trips taken and left always
    add up to those I've earned.
11. No day on a home trip earns the traveller anything, and a trip never changes the rotation date,
    what's owed, or anyone else's trips.
12. I'm never shown on temporary duty that began before an evacuation.
13. I never repay a move to a post that another posting replaced on the same day.
14. A posting never silently undoes an arrival of the same day.

## Other rules
These are the ones that neither SPEC.md nor README.md gives.

Days
- A day of travel belongs to the destination.
- Events on one day happen in the order listed. So on a day with a posting, the order decides which
  tour an evacuation or an extension is in.
- Temporary duty may begin during an evacuation. A second one of either moves the employee on to its
  city. Record an evacuation of the family alone as departures.
- A dependent who stays on at the old post earns nothing there, and their departure from it is
  refused.

Home trips
- Each person's time carries over from post to post, and never lapses.
- A trip is spent even if it ends on the day that it begins, and has no limit on its length.
- An evacuee may go home, and an evacuation may begin or end meanwhile, with its usual effects.
- Temporary duty, a posting or a separation also ends the employee's trip. A dependent's departure,
  an evacuation, a posting or a separation ends theirs, and leaves them away. A `home_trip_end` after
  any of those is refused.
- Each person travels by themselves, so a dependent may go while the employee is on temporary duty,
  or arrive while the employee is on a trip.
- A `name` of `null` on a trip or its end is no name, so the event is about the employee.

Rotation and requests
- A tour runs in calendar months, through temporary duty, evacuation and home trips. A term that
  would end past the end of a month ends on its last day.
- A regrading moves the rotation date, even if it's dated after the standing, but never to before
  the regrading.
- Whoever stays on past their rotation date is overdue, and keeps earning at the post.
- An extension is accepted even for someone who's overdue, and even if it changes nothing.
- Requests go by the credit on the day of the standing. A posting doesn't spend credit, and a
  recorded posting is accepted whatever the credit was.

Relocation costs
- The cost of a requested move, even one to the home city, winds down evenly by calendar day, rounded
  down to the cent. Weights don't apply. If the tour's limit on its first day, without extensions, is
  shorter than the repayment term, the cost winds down over that.
- Resigning, or moving at one's own request, makes the rest due.
- The rest is cancelled for good by an ordered posting, a dismissal or an evacuation, even one that
  ends on the day that it begins. It's also cancelled on the first morning that rotation is due,
  going by the extensions that are dated on or before that morning.

The reason that a refusal gives
- A record's fields are read before its dependents and events are checked. Employees and events are
  numbered from 1, but a field's path, such as `[0].events[2].cost`, counts from 0.
- Of an event's faults, a date out of order comes first, then a place before the first posting or
  after a separation, and then an unlisted dependent or a city that can't be used.
- A posting's other reasons come in this order: its city was the employee's post on the day before;
  there's already a posting on its day; an arrival is listed above it on its day. Each holds whoever
  wanted the move, and whatever events come between.
- A trip's other reasons come in this order: the employee is posted at home; the traveller is on a
  trip already; the traveller is on temporary duty, or isn't living at the post; no trip is left.
- An extension at home is refused for that, and not for its `until`.
- A record that overlaps several above it is told of any one of them.
- A staff file that isn't a list in JSON, or is too large, is refused as a whole.
