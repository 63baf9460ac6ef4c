# Reviews

The owner has since decided all 13 points below. The slips in 7, 9 and 10, and the overlap in 13, are
now refused, and for 8 the library has a reader. The rest stand as built.

## 2027-01-08, at 2d29613 (after extensions)

No bug was found.

### What was tried
- A new day-by-day model, against the built command, on 250 random policies and 5,000 histories.
  These had several events on a day, regradings, month ends, and events on the due day and the day
  after. All 15,000 standings and statements agreed, as did the event and reason of 80,175 refusals.
- Odd JSON: repeated, misspelt and null fields, exponents, fractions of a cent, bad dates, control
  characters in names, and one list inside another. Files that were empty, cut short, doubled,
  linked or piped, and the command's own output. Each was read rightly or refused.
- Size: 100,000 employees took about 3 s, and under 2 s when all were refused. The largest staff
  file, with 1,075,893 employees, took 26 s, and one byte more was refused.
- The library, added to another project, with 100,000 extensions on one day.

### For the owner to decide
Each of these follows the rules as written, but could hurt someone. All were run, with
demo/policy.json unless a change to it is given.

1. **Prompt paperwork can cost the employee money** (the open question in NOTES.md). Make Jakarta
   grade D from 2025-07-01. Ana asks to go there on 2024-01-01, at a cost of 7,310, is extended to
   2026-07-01, and resigns on 2025-08-01. She owes 1,530.00 if the extension is dated 2025-07-01, and
   nothing if it's dated a day later. Should both owe the same?
2. **A change of policy rewrites old debts, with no warning.** The demo's Tom left on 2026-01-01,
   owing 6,000.00. Raise `repayment_months` to 36 afterwards, and the report says that 8,000.00 fell
   due that day. Should the terms have dates, as a city's grades do?
3. **One trip can hold back everyone's report.** The owner has accepted this for an unearned trip,
   but an evacuation does it too. Evacuate the demo's Mere on 2026-02-28, and Sam's return, booked for
   2026-03-09, is refused with "the traveller isn't on a home trip" until it's deleted.
4. **A booked extension goes to whichever tour it lands in.** Ana is in Port Moresby, with an
   extension to 2029-07-01 booked for 2026-06-01. Post her to Jakarta on 2026-04-01, and it extends
   that tour, from 2028-10-01, with no warning.
5. **An extension has no limit, and no later event corrects it.** An `until` of 2072-01-01, typed for
   2027-01-01, gives a tour of 47 years at grade D. A second extension with the right date is accepted,
   and changes nothing. The first has to be edited.
6. **Temporary duty gets around the limit on a tour.** Ana has been in Port Moresby since 2025-01-01.
   On 2026-06-29, post her to London with temporary duty in Port Moresby, and post her back the next
   day. She never leaves, yet her rotation moves from 2026-07-01 to 2027-12-30. And someone who's
   posted at home, with six years of duty there, has "no limit at home".
7. **A slip in the staff file can bill someone twice.** Tom's record pasted twice shows his 6,000.00
   twice, since names may repeat. A requested posting to London for 9,000, corrected by a requested
   one to Jakarta on the same day, makes all 9,000.00 fall due.
8. **The library has no reader for a history.** A caller who uses `json.decode<Employee>` has unknown
   fields skipped, so `"costs": 9000` gives 0.00 repayable. The command refuses such a field.

## 2027-01-08, at 49c5975 (a second look at the same code)

No bug was found.

### What was tried
- The policy file: a city, grade or date given twice, gradings out of order, other ways to write a
  date or a number, and values past each limit. Also a byte order mark, CRLF, UTF-16, Latin-1, a
  million levels of nesting, and the two files swapped. Each was read rightly or refused.
- 97,262 events of every type, with fields missing, reordered or borrowed from another type. Just
  those with the right fields were read.
- The printed reports against their JSON, cell by cell, for 1,500 random histories on ten dates from
  0000-01-01 to 9999-12-31, with names in several scripts. All agreed, and each person's rows were
  in order and added up to their standing.
- Bad options, a closed output, and a slow reader of 50,000 reports or refusals, who lost no line.
  A staff file that was being replaced by renaming gave one version's whole report in all 200 runs.
- The library: a draft, histories, and 10,000 standings and statements, written as JSON and read back.
- Size: 5,000 employees under a policy of 960,000 gradings took about 2 s, and 14,000 tours in cities
  that are regraded daily took 3 s. A family's cost grows with the square of its size, to 15 s and
  1.5 GB for 5,000 dependents, which no real family comes near.

### For the owner to decide
These add to the eight above. Each follows the rules as written, and was run with demo/policy.json
unless a change to it is given. The standing is on 2026-03-01 unless another day is given.

9. **An evacuation from a city of temporary duty is taken as one from the post.** Ana asks to go to
   London on 2025-01-01, at a cost of 9,000, and Sam arrives that day. She begins duty in Port Moresby
   on 2025-02-01, and is evacuated from there to Singapore on 2025-03-01. On 2025-09-01, she's shown
   as still in Port Moresby, with a credit of 212.00 and nothing repayable, and Sam as away, with
   59.00 weighted days. Recorded as a second `temporary_duty`, it gives 28.00, 6,004.10 and 243.00.
   Neither README.md nor NOTES.md warns against the first way.
10. **An arrival that's listed just above its posting is lost, with no warning.** Ana is in London
    without Sam, and both move to Port Moresby on 2025-01-01. If Sam's arrival comes first, it counts
    for London, and Sam is away with nothing earned. In the other order, Sam has a trip and 308.00
    days toward the next. Should an arrival be refused if a posting ends it on the same day?
11. **Moving the head office turns years at home into years abroad.** Ana is posted to Wellington on
    2020-01-01, and follows the office to Auckland on 2026-01-01. Add that city and make it `home`,
    and she has earned 4 home trips without ever leaving the head office. Should `home` have dates?
12. **A week's regrading ends a tour for good.** Ana has been in London since 2024-01-01, and is due on
    2028-01-01. Make London grade D from 2025-08-01, and A again from 2025-08-08. She's now 212 days
    overdue, 26 months into a tour at a post that allows 48. Only an extension puts that back.
13. **Someone who's rehired starts from nothing.** Ana serves 2025 in Port Moresby, leaves on
    2026-01-01, and is rehired for London a month later. Her second record has none of her unused trip,
    her 190.00 days toward the next, or her credit, so she can't request A or B. And if it's misdated
    2025-06-01, both records are accepted, and seven months count at two posts.
