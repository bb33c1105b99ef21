# Park Asset Renewal Forecaster

`renewals` is a terminal command for a parks planner. It forecasts which playgrounds, paths and
benches each year's budget can renew. It funds safety first, and carries the rest forward as it wears
and its price rises. It prints each year's work, spending and backlog, then a summary, and last a
list of all the safety-critical work that goes unfunded.

## Running a forecast
Run these two commands in the project's top folder. The first builds the program, and the second
forecasts the small park in example/.

    stet build -o tmp/renewals
    tmp/renewals --assets example/assets.csv --budgets example/budgets.csv \
      --types example/types.csv --conditions example/conditions.csv --inflation 3.5

That prints [example/forecast.txt](example/forecast.txt), which begins:

    == 2027 ==
    Status            Asset  Type        Condition  Due since       Cost  Name
    renewed (safety)  PA-1   path               19       2027  54,600.00  Lakeside loop
    renewed           BE-1   bench              24       2027   7,200.00  Bandstand benches
    renewed           PA-2   path               38       2027  12,825.00  Rose garden walk
    UNFUNDED SAFETY   PG-1   playground         28       2027  95,000.00  Elm Street play area
    deferred          PG-2   playground         36       2027  75,000.00  Riverside adventure park

    Spent 74,625.00 of 120,000.00 on 3 renewals. Backlog: 170,000.00 for 2 assets.
    WARNING: 1 safety-critical asset unfunded in 2027.

Each row is a *job*, which is the renewal of one asset that's due. A job is either *safety-critical*
or *routine*. The *backlog* is what all the year's unfunded jobs, of both kinds, would cost in that
year.

The command exits with 0 for any finished forecast, even one with warnings. It exits with 1 for a bad
file or sums that are too large to count, 2 for a bad command line, and 3 if the report couldn't be
written.

## What you supply
You give the command four files, and `--inflation`, which is a yearly percentage with up to four
decimal places. An asset's condition runs from 100 (new) down to 0.

| Option | Columns | Meaning |
|-|-|-|
| `--assets` | `id,type,quantity,condition`, and `name` and `promised` if you like | This is the inventory in the first budget year. `quantity` is in the type's own unit, such as benches or metres of path. |
| `--budgets` | `year,budget` | These are the years to forecast, with no gaps. Each budget is in its own year's money. |
| `--types` | `type,due_at,critical_at` | An asset is due at `due_at` or below. It's safety-critical at `critical_at` or below, which may be `never`. |
| `--conditions` | `type,up_to,decline,cost` | A row covers the conditions from `up_to` down to just above the type's next row. It gives the points that are lost in a year, and the cost of renewing one unit at the first year's prices. Each type needs a row for 100. |

Each file is comma-separated UTF-8 with a header row. The order of its rows and columns makes no
difference, and other columns are ignored. Numbers have up to two decimal places, and no currency
sign or commas. A point is always the decimal mark, so 60.000 is sixty. A file that repeats a
column's name is refused, even if that column isn't used. So is an inventory with no assets, and a
budgets file with no years.

A quoted cell may hold commas and doubled quotes, but **no cell may hold a line break**, even in the
header or a column that's ignored. A pair of stray quotes, such as ditto marks, would otherwise hide
the rows between them. The file is refused, with the line on which that row begins.

### Promised renewals
If an asset's renewal has been promised, put `yes` in the inventory's `promised` column. The other
cells are `no` or blank, which means no. Case and the spaces around the word don't matter, and
anything else refuses the file.

    id,name,type,quantity,condition,promised
    B1,Pond,bench,1,10,
    B2,Memorial,bench,1,40,yes

A promise only changes the order of the jobs, in step 2 below. It doesn't make an asset due any
sooner, or change its price or wear, and the report doesn't mark it. It lasts until the asset's first
renewal, however long that takes.

If there's no `promised` column, a heading that begins with `promis` in any case, such as `Promised?`
or `promise`, refuses the file. Beside a true `promised` column, such a heading is ignored.

## Saving up in a reserve
Money that a year doesn't spend is normally lost. A *reserve* keeps it, so that a park can save for
safety work that costs more than one budget. `--reserve AMOUNT` turns it on and gives its opening
balance, which may be 0. `--reserve-cap AMOUNT` limits what a year may carry out, and by default
nothing does. The opening balance can't be above the cap.

    tmp/renewals --assets example/assets.csv --budgets example/budgets.csv \
      --types example/types.csv --conditions example/conditions.csv --inflation 3.5 --reserve 0

That prints [example/forecast-with-reserve.txt](example/forecast-with-reserve.txt), which begins:

    == 2027 ==
    Status             Asset  Type        Condition  Due since       Cost  Name
    renewed (safety)   PA-1   path               19       2027  54,600.00  Lakeside loop
    UNFUNDED SAFETY    PG-1   playground         28       2027  95,000.00  Elm Street play area
    deferred           PG-2   playground         36       2027  75,000.00  Riverside adventure park
    deferred (saving)  BE-1   bench              24       2027   7,200.00  Bandstand benches
    deferred (saving)  PA-2   path               38       2027  12,825.00  Rose garden walk

    Spent 54,600.00 of 120,000.00 on 1 renewal. Backlog: 190,025.00 for 4 assets.
    Reserve: 0.00 brought in, 65,400.00 carried out, 0.00 lapsed.
    Safety work in 2028 will be 11,250.00 short.
    WARNING: 1 safety-critical asset unfunded in 2027.

Here the benches and the rose garden walk wait, so that their money is kept for next year's safety
work. Each year says what became of the reserve, and gives any shortfall that it ends with. The
summary has columns for what's brought in, carried out and lapsed.

- A year's *funds* are its budget plus the reserve that it brings in. What it doesn't spend is
  carried out, up to the cap, and the rest lapses. The reserve earns nothing, and the cap doesn't
  inflate.
- The *shortfall* is what all of next year's safety-critical jobs would cost, less next year's
  budget, less what would be carried out, and is never below 0. It's reckoned as if nothing more were
  renewed this year, at next year's conditions and prices, and includes assets that aren't due yet.
  The last year has none.
- A year is *tight* if next year's safety-critical jobs, were nothing at all renewed this year, would
  cost more than next year's budget alone. It isn't tight if the two are equal. The last year is never
  tight, and nor is any year without a reserve.

## How a year goes
1. **Each job is priced** at its condition's cost × its quantity × the inflation since the first
   year, rounded once to the nearest cent.
2. **The jobs are ranked** in three groups.
   - Safety-critical jobs come first.
   - *Preventive* jobs come next. A routine job is preventive if the year is tight and its asset, left
     unrenewed, would be safety-critical next year. In all but its rank, it's a routine job.
   - *Ordinary* jobs, which are all the other routine ones, come last.

   Within a group, promised jobs come first. Ties then go to the worst condition, the longest wait,
   the lowest cost and the id, in that order. So a promise never takes a job ahead of an earlier
   group. The report lists the renewed jobs in this order, and then the others.
3. **Each job gets one turn,** going down that list, and is funded in full if the funds that are left
   cover it.
   - A job that doesn't fit is deferred, and doesn't hold up those below it. So routine work may use
     money that's too little for an unfunded safety-critical job.
   - With a reserve, a routine job that fits is *held back* if funding it would make the shortfall
     larger than it is at that job's turn, even if it's promised. The report shows it as
     `deferred (saving)`. So routine work may use money that would lapse anyway, and a job goes ahead
     if it spares next year at least its own cost.
4. **The park wears.** Renewed assets go back to 100. Then every asset, renewed or not, takes a
   year's decline.

## Limits to know about
- **A thousands comma goes unnoticed if its row also leaves off a last cell.** Under
  `id,type,quantity,condition,notes`, the row `PA-1,path,1,080,10` is read as 1 metre at condition
  80, which hides a danger.
- **Other misspellings of `promised`, such as `pormised`, go unnoticed.** If a heading doesn't begin
  with `promis`, its column is ignored, and then nothing is promised.
- **A job that's held back gets no second turn that year,** so a promised one can wait while an
  unpromised one is renewed. For example, a promised path is held back, then the renewal of a
  playground clears the shortfall, and an unpromised bench gets the money that's left.
- **The reserve looks only one year ahead.** It holds nothing back for a danger that's two or more
  years off, so routine work may spend money that a later year turns out to need.

## What's proved
Stet's prover checks what follows for every input, and `stet prove` runs it. The tests try only some
inputs, and `stet test --scripts` runs them.

**Reading.** These hold for files that are accepted.
- Each row of the inventory that isn't blank becomes exactly one asset, with that row's id, name,
  type, quantity, condition and promise. There are no other assets, and no two have the same id,
  even in a different case.
- In each file, neither the header nor any row that's read has a line break in a cell.
- Reordering the inventory's rows gives the very same assets, in order of id.
- Each type has the thresholds in its row and just its own rows of conditions, and each year has the
  budget in its row.
- There's at least one asset and one year, so no report is printed on nothing.
- Each of the four files is read in full. The forecast is made from just those files, with the
  inflation, reserve and cap that were given.

Stet's libraries read the command line, and decide what counts as a row, a cell, a number or the same
name. That may not be what you meant.

**The forecast.**
- It always ends, and can't crash, short of running out of memory or stack.
- It's refused only for a sum above about 92 quadrillion. That's either the cost of renewing every
  asset at its dearest in one year, or a reserve's opening balance plus the budgets so far.
- No year spends more than its funds, which are its budget and any reserve that it brings in.
- Jobs are ranked as in step 2, and each is funded if and only if it fits when its turn comes and
  isn't held back for the reserve. Without a reserve, nothing is held back.
- Unless it's held back, a deferred job costs more than the year leaves unspent, and more than any
  funded job that ranks below it.
- A safety-critical job goes unfunded only if the funds, less the safety-critical work that was
  funded, can't cover it. So routine work never takes money that could have paid for it that year,
  even if it's promised.
- Each year, every asset that's due is either renewed or deferred, exactly once, and no other is.
  Whether it's safety-critical follows from that year's condition, and its price is as in step 1.
  The backlog is the sum of the deferred prices.
- Each year an asset loses just the decline that its table gives for its condition, and stops at 0.
  A renewed asset wears on from new, and no other asset ever improves.
- Deferred work is back the next year, in a worse condition unless it's already at 0, and still
  safety-critical if it was before.
- "Due since" is the year in which a job's unbroken wait began.

**Promises.**
- A job ranks as promised if and only if its row says yes and no earlier year renewed its asset. So
  with no yes in the inventory, promises play no part in the ranking.
- A promised job waits while an unpromised one is funded only if the promised job is held back, or
  costs more, or is in a later group of step 2.
- What's said above of being due, prices and wear holds whether or not an asset is promised.

**The reserve.**
- No cent appears or vanishes. A year's funds equal what's spent, carried out and lapsed. It carries
  out all that's unspent, up to the cap, and the next year brings in just that.
- The shortfall is as it's defined above. No routine job makes it larger than it was at that job's
  turn, and a job that fits at its turn is held back only if it's routine and would.
- Tight years and preventive jobs are just those defined above, so there are none without a reserve.
- Unless it's held back, a preventive job waits only if the funds, less the safety-critical and
  preventive work that was funded, can't cover it. So an ordinary job, even a promised one, never
  takes money that could have paid for it.
- A year has a shortfall exactly when the next year leaves safety-critical work unfunded. It's just
  what that year's funds lack to pay for all of its safety-critical work.

**The report.** These hold if it's written in full.
- It has each year's section in order, and then the summary, which ends with the closing list.
- A year's table has one row for each job, with its asset's id and its cost. The row says UNFUNDED
  SAFETY if and only if the job is safety-critical and deferred, and the year then ends with a
  warning that counts those rows. It says "deferred (saving)" if and only if the job was held back.
- With a reserve, the reserve's line is followed by the shortfall if and only if the year has one.
- The closing list covers every year in which an asset is safety-critical and unfunded, and no other.
  "Renewed in 2030" means that 2030's plan renews that asset. "STILL UNFUNDED" means that it's in the
  last year's backlog, at the cost that's shown.

These proofs cover what goes into each table, and that the table is printed. Lining up its cells, and
writing an amount as 1,250.00, are only tested.

## What's only tested
- Good files are accepted, and bad ones are refused with the right message and line.
- Stray quotes are refused, and each line below the header that isn't blank is exactly one row of an
  accepted file.
- A near miss in the `promised` heading is refused.
- The order of the columns makes no difference, and nor does the order of the rows in the budgets,
  types and conditions files. Generated parks are written to untidy, shuffled files, and run through
  the command.
- The rest of the report is right. That covers its layout, the types, names, conditions and "due
  since" years as they're printed, each year's line of totals, the amounts in the reserve's line, and
  the summary table. The closing list gives each danger only once.
- The exit codes are as given above. A bad reserve or cap is refused, and its option is named.
- A `promised` column with no yes in it gives the same report as no such column.
- A forecast isn't refused for a vast price that never comes up, or for vast budgets that a cap keeps
  from piling up.
- Reading the files and printing the report don't crash.
- A park of 50,000 assets is forecast over 30 years, with and without a reserve and promises, and each
  year's rows add up to its totals. That takes a second or two, but no test holds it to a time.
- Whole forecasts agree with a separate plain model, on generated parks, with and without a reserve
  and promises.
