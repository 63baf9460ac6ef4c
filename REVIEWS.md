# Reviews

## 2027-01-08, at 2d29613 (after extensions)

No bug was found.

### What was tried
- A new day-by-day model, against the built command, on 250 random policies and 5,000 histories.
  These had several events on a day, regradings, month ends, and events on the due day and the day
  after. All 15,000 standings and statements agreed, as did the event and reason of 80,175 refusals.
- Odd JSON: repeated, misspelt and null fields, exponents, fractions of a cent, bad dates, control
  characters in names, and one list inside another. Files that were empty, cut short, doubled,
  linked or piped, and the command's own output. Each was read rightly or refused.
- Size: 100,000 employees took about 3 s, and under 2 s when all were refused. The largest staff
  file, with 1,075,893 employees, took 26 s, and one byte more was refused.
- The library, added to another project, with 100,000 extensions on one day.

### For the owner to decide
Each of these follows the rules as written, but could hurt someone. All were run, with
demo/policy.json unless a change to it is given.

1. **Prompt paperwork can cost the employee money** (the open question in NOTES.md). Make Jakarta
   grade D from 2025-07-01. Ana asks to go there on 2024-01-01, at a cost of 7,310, is extended to
   2026-07-01, and resigns on 2025-08-01. She owes 1,530.00 if the extension is dated 2025-07-01, and
   nothing if it's dated a day later. Should both owe the same?
2. **A change of policy rewrites old debts, with no warning.** The demo's Tom left on 2026-01-01,
   owing 6,000.00. Raise `repayment_months` to 36 afterwards, and the report says that 8,000.00 fell
   due that day. Should the terms have dates, as a city's grades do?
3. **One trip can hold back everyone's report.** The owner has accepted this for an unearned trip,
   but an evacuation does it too. Evacuate the demo's Mere on 2026-02-28, and Sam's return, booked for
   2026-03-09, is refused with "the traveller isn't on a home trip" until it's deleted.
4. **A booked extension goes to whichever tour it lands in.** Ana is in Port Moresby, with an
   extension to 2029-07-01 booked for 2026-06-01. Post her to Jakarta on 2026-04-01, and it extends
   that tour, from 2028-10-01, with no warning.
5. **An extension has no limit, and no later event corrects it.** An `until` of 2072-01-01, typed for
   2027-01-01, gives a tour of 47 years at grade D. A second extension with the right date is accepted,
   and changes nothing. The first has to be edited.
6. **Temporary duty gets around the limit on a tour.** Ana has been in Port Moresby since 2025-01-01.
   On 2026-06-29, post her to London with temporary duty in Port Moresby, and post her back the next
   day. She never leaves, yet her rotation moves from 2026-07-01 to 2027-12-30. And someone who's
   posted at home, with six years of duty there, has "no limit at home".
7. **A slip in the staff file can bill someone twice.** Tom's record pasted twice shows his 6,000.00
   twice, since names may repeat. A requested posting to London for 9,000, corrected by a requested
   one to Jakarta on the same day, makes all 9,000.00 fall due.
8. **The library has no reader for a history.** A caller who uses `json.decode<Employee>` has unknown
   fields skipped, so `"costs": 9000` gives 0.00 repayable. The command refuses such a field.
