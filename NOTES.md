# Notes

## Open questions about the spec
None.

## Rules that must always hold
1. No year spends more than its funds, which are its budget and any reserve that it brings in. No
   cent appears or vanishes: the funds equal what's spent, carried out and lapsed, and the next year
   brings in just what was carried out.
2. Money goes to safety-critical jobs first, then to preventive ones, then to the rest, whatever has
   been promised. A job waits only if it doesn't fit at its turn or is held back, and no later group
   takes money that could have paid for a job that wasn't held back. A job that fits is held back
   exactly when there's a reserve, the job is routine, and it would make next year's shortfall larger
   than it is at that job's turn.
3. Every safety-critical job that goes unfunded is called out. With a reserve, a year reports a
   shortfall exactly when the next year leaves such a job unfunded.
4. Due work never drops out of sight: each year it's either renewed or in the backlog, once. Deferred
   work comes back the next year more worn, at that year's price, and reassessed for safety.
5. A renewed asset is as good as new, and nothing else ever improves.
6. A promise lasts until that asset's first renewal, however long that takes, and counts for nothing
   afterward.
7. Every row of the inventory is forecast as it's written, or else the file is refused. In one that's
   accepted, each line below the header that isn't blank is exactly one asset.
8. No report is printed for an inventory with no assets, or for budgets with no years.

## Other rules that a user would notice
- A year can be tight for safety work that it goes on to fund, and a job is preventive even if its
  renewal spares next year nothing.
- Deferred work is priced afresh, even if that's cheaper, as it can be with negative inflation or a
  table in which a worse condition costs less.
- The shortfall counts an asset that's renewed this year if a year's wear makes it safety-critical
  again. So a renewal spares next year only the difference, which can be less than nothing.
- With a reserve, a forecast is also refused if a year's funds or its shortfall are too large to
  count. It isn't refused for a vast price that this year's work spares next year.
- A decline of 0 is refused, since deferred work has to get worse. So is a threshold of 100, since a
  new asset can't be due.
- `critical_at` above `due_at` is refused, as a sign of swapped columns or of a scale that runs the
  other way.
- A blank `critical_at` or `quantity` is refused, since a default could hide a danger or a cost.
- Column names, type names and ids are matched without regard to case or the spaces around them. A
  repeated id, type, year or `up_to` is refused, as is a type that isn't in the types file.
- Blank rows are skipped, even above the header. A row is blank if it has only spaces and commas, or
  quoted cells of spaces. Any other row has to have as many cells as the header.
- A line break is an LF or a CR. It's refused even in a row that's otherwise blank. A quote that's
  never closed is reported as just that.
- An option that's given twice is refused, so that a second `--assets` can't replace the first.
- Years run from 1 to 9999. Inflation may be negative, but has to be above -100%.
- Ids break ties as text, so A10 comes before A2.
- The first mistake in the files is reported with its file, and its line if it has one, and no report
  is printed.
- An asset that's already due in the first year is shown as due since that year.
