# Notes

## Open questions about the spec
- **May routine work go ahead while a safety-critical item is unfunded?** Here it may, but only with
  money that couldn't have paid for that item. Leftover money doesn't roll over, so holding it back
  would make nothing safer. An item that costs more than every budget is called out every year.
- **Must deferred work always cost more?** It's always priced afresh, from its new condition and the
  later year's prices. It costs less only if the planner says so, by a negative inflation rate or a
  table in which a worse condition is cheaper. Neither is refused.

## Rules that must always hold
1. No year spends more than its budget.
2. Routine work never takes money that could have paid for a safety-critical item.
3. Every safety-critical item that goes unfunded is called out.
4. Due work never drops out of sight: each year it's either renewed or in the backlog, once.
5. Deferred work comes back the next year more worn, at that year's price, and reassessed for safety.
6. A renewed asset is as good as new, and nothing else ever improves.
7. Nothing is deferred that the year's unspent money could have paid for.

## Other rules that a user would notice
