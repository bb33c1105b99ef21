# Notes

## Open questions about the spec
None.

## Rules that must always hold
1. No year spends more than its funds: its budget, plus what it brought in if there's a reserve. No
   cent appears or vanishes: the funds equal what's spent, carried out and lapsed, and the next year
   brings in just what was carried out.
2. Routine work never takes money that could have paid for a safety-critical item in the same year.
   With a reserve, no routine job makes next year's shortfall larger than it was at that job's turn.
3. Every safety-critical item that goes unfunded is called out.
4. Due work never drops out of sight: each year it's either renewed or in the backlog, once.
5. Deferred work comes back the next year more worn, at that year's price, and reassessed for safety.
6. A renewed asset is as good as new, and nothing else ever improves.
7. Without a reserve, nothing is deferred that the year's unspent money could have paid for. With
   one, a job that fits at its turn waits only if it's routine and would make next year's shortfall
   larger.
8. Every row of the inventory is forecast as it's written, or else the file is refused. In one that's
   accepted, each line below the header that isn't blank is exactly one asset.
9. With a reserve, a year reports a shortfall exactly when the next year leaves safety-critical work
   unfunded.
10. An accepted inventory with no `promised` column, or with no `yes` in it, gets just the report
    that it would if there were no such thing as a promise.
11. A promise lasts until that asset's first renewal, however long that takes, and counts for nothing
    afterward.
12. In a tight year, other routine work, even if promised, never takes money that could have paid for
    a preventive job that wasn't held back.
13. Without a reserve, no year is tight and no job is preventive.
14. No report is printed for an inventory with no assets, or for budgets with no years.

## Other rules that a user would notice
- Without a reserve, routine work may use money that's too little for an unfunded safety job.
- With a reserve, a promised routine job is held back like any other if it would make next year's
  shortfall larger. It's still promised the next year.
- A year can be tight for safety work that it goes on to fund, and a job is preventive even if its
  renewal spares next year nothing.
- A preventive job that's held back, even a promised one, gets no second turn if a later preventive
  job clears the shortfall. The money that's left may then go to other routine work.
- Deferred work is priced afresh, even if that's cheaper, as it can be with negative inflation or a
  table in which a worse condition costs less.
- The shortfall counts an asset that's renewed this year if a year's wear makes it safety-critical
  again. So a renewal spares next year only the difference, which can be less than nothing.
- With a reserve, a forecast is also refused if a year's funds or its shortfall are too large to
  count. It isn't refused for a vast price that this year's work spares next year.
- A decline of 0 is refused, since deferred work has to get worse. So is a threshold of 100, since a
  new asset can't be due.
- `critical_at` above `due_at` is refused, as a sign of swapped columns or of a scale that runs the
  other way.
- A blank `critical_at` or `quantity` is refused, since a default could hide a danger or a cost.
- Column names, type names and ids are matched without regard to case or the spaces around them. A
  repeated id, type, year or `up_to` is refused, as is a type that isn't in the types file.
- Blank rows are skipped, even above the header. A row is blank if it has only spaces and commas, or
  quoted cells of spaces. Any other row has to have as many cells as the header.
- A line break is an LF or a CR. It's refused even in a row that's otherwise blank. A quote that's
  never closed is reported as just that.
- An option that's given twice is refused, so that a second `--assets` can't replace the first.
- Years run from 1 to 9999. Inflation may be negative, but has to be above -100%.
- The order of the rows in a file never changes the forecast. Ids break ties as text, so A10 comes
  before A2.
- The first mistake in the files is reported with its file, and its line if it has one, and no report
  is printed.
- An asset that's already due in the first year is shown as due since that year.
