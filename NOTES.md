# Notes

## Open questions about the spec
- **May routine work go ahead while a safety-critical item is unfunded?** Here it may, but only with
  money that couldn't have paid for that item. Leftover money doesn't roll over, so holding it back
  would make nothing safer. An item that costs more than every budget is called out every year.
- **Must deferred work always cost more?** It's always priced afresh, from its new condition and the
  later year's prices. It costs less only if the planner says so, by a negative inflation rate or a
  table in which a worse condition is cheaper. Neither is refused.
- **Should a number such as 60.000 or 1.23457E+11 be refused?** Here each is read at its exact value,
  since zeros past the second place and exponents are common in exports. So a planner who writes
  60.000 for sixty thousand gets 60.00, with no warning. Refusing it would also refuse 420.000000.
- **May a column that isn't used have a repeated name?** Here two columns called Notes are refused,
  and the planner has to rename one. They could be ignored, as other unused columns are.

## Rules that must always hold
1. No year spends more than its budget.
2. Routine work never takes money that could have paid for a safety-critical item.
3. Every safety-critical item that goes unfunded is called out.
4. Due work never drops out of sight: each year it's either renewed or in the backlog, once.
5. Deferred work comes back the next year more worn, at that year's price, and reassessed for safety.
6. A renewed asset is as good as new, and nothing else ever improves.
7. Nothing is deferred that the year's unspent money could have paid for.
8. Every row of the inventory is forecast as it's written, or else the file is refused.

## Other rules that a user would notice
- A decline of 0 is refused, since deferred work has to get worse. So is a threshold of 100, since a
  new asset can't be due.
- `critical_at` above `due_at` is refused, as a sign of swapped columns or of a scale that runs the
  other way.
- A blank `critical_at` or `quantity` is refused, since a default could hide a danger or a cost.
- Column names, type names and ids are matched without regard to case or the spaces around them. A
  repeated id, type, year or `up_to` is refused, as is a type that isn't in the types file.
- Blank rows are skipped, even above the header. A row is blank if it has only spaces and commas, or
  quoted cells of spaces. Any other row has to have as many cells as the header.
- A repeated column name is refused.
- A quoted cell may span lines, but its row is refused if two of those lines each have enough commas
  to be a row. Stray quotes, such as a pair of ditto marks, would otherwise hide a row in the cell.
- An option that's given twice is refused, so that a second `--assets` can't replace the first.
- An inventory may be empty, but there has to be a budget year.
- Years run from 1 to 9999. Inflation may be negative, but has to be above -100%.
- The order of the rows in a file never changes the forecast. Ids break ties as text, so A10 comes
  before A2.
- The first mistake in the files is reported with its file, and its line if it has one, and no report
  is printed.
- An asset that's already due in the first year is shown as due since that year.
