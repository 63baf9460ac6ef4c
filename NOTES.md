# Notes

## Open questions for the owner
1. **Can the cost of an ordered move ever be repayable?** "A move ordered by the employer never
   creates a repayment" may mean the move in or the move out. Both are honored, so someone who
   resigns a week after an ordered move owes nothing.
2. **Whose days are those of an evacuation or of temporary duty?** They belong to the city where the
   employee is, at its grade. Some services let evacuees keep the grade of the post that they left.
3. **What decides the grades that someone may request?** The spec gives no rule. Here, recent
   hardship earns credit, and the policy says how much credit each grade takes.
4. **Does a family follow the employee by itself?** No. After each posting and each evacuation, a
   dependent earns nothing until their arrival is recorded.

## Rules that must always hold
1. Each day of my service belongs to exactly one post, at the grade that it had on that day.
2. A move that my employer ordered never makes me repay anything.
3. My dependents earn home trips only for the days on which they lived at my post.
4. No time that I served is lost or counted twice when it's turned into home trips.
5. I never have to repay more than my move cost, and staying longer never raises the amount.
6. I'm due to rotate on the first day that my tour has reached its limit, and no sooner.
7. There's always a grade that I may request, and more hardship credit never takes one away.
