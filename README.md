# Park Asset Renewal Forecaster

`renewals` forecasts which playgrounds, paths and benches each year's budget can renew. It funds
safety first, carries the rest forward as it wears and its price rises, and prints each year's work,
spending and backlog. It ends with a summary, and a list of all the safety-critical work that goes
unfunded.

    stet build -o tmp/renewals
    tmp/renewals --assets example/assets.csv --budgets example/budgets.csv \
      --types example/types.csv --conditions example/conditions.csv --inflation 3.5

That prints [example/forecast.txt](example/forecast.txt), which begins:

    == 2027 ==
    Status            Asset  Type        Condition  Due since       Cost  Name
    renewed (safety)  PA-1   path               19       2027  54,600.00  Lakeside loop
    renewed           BE-1   bench              24       2027   7,200.00  Bandstand benches
    renewed           PA-2   path               38       2027  12,825.00  Rose garden walk
    UNFUNDED SAFETY   PG-1   playground         28       2027  95,000.00  Elm Street play area
    deferred          PG-2   playground         36       2027  75,000.00  Riverside adventure park

    Spent 74,625.00 of 120,000.00 on 3 renewals. Backlog: 170,000.00 for 2 assets.
    WARNING: 1 safety-critical asset unfunded in 2027.

It exits with 0 for any finished forecast, even one with warnings, 1 for a bad file or costs too
large to count, 2 for a bad command line, and 3 if the report couldn't be written.

## What you supply
Each file is comma-separated UTF-8 with a header row, and other columns are ignored. Condition runs
from 100 (new) down to 0. Numbers have up to two decimal places, and no currency sign or commas.

| Option | Columns | Meaning |
|-|-|-|
| `--assets` | `id,type,quantity,condition`, and `name` if you like | The inventory in the first budget year. `quantity` is in the type's own unit, such as benches or metres of path. |
| `--budgets` | `year,budget` | The years to forecast, with no gaps. Each budget is in its own year's money. |
| `--types` | `type,due_at,critical_at` | An asset is due at `due_at` or below, and safety-critical at `critical_at` or below, which may be `never`. |
| `--conditions` | `type,up_to,decline,cost` | For conditions from `up_to` down to just above the type's next row: the points lost in a year, and the cost of renewing one unit at the first year's prices. Each type needs a row for 100. |

`--inflation` is a yearly percentage, with up to four decimal places.

## How a year goes
1. Each asset that's due is priced at its condition's cost × its quantity × the inflation since the
   first year, rounded once to the nearest cent.
2. The jobs are ranked: safety-critical first, then the worst condition, the longest wait, the lowest
   cost and the id.
3. Going down that list, each job is funded in full if the money that's left covers it. One that
   doesn't fit is deferred, and doesn't hold up those below it. Leftover money doesn't roll over.
4. Renewed assets go back to 100. Then every asset, renewed or not, takes a year's decline.

The backlog is what all the year's unfunded work would cost in that year, safety-critical or not.

## What's proved
For every forecast that's worked out:
- No year spends more than its budget.
- A safety-critical job goes unfunded only if the budget, less the safety-critical work that was
  funded, can't cover it. So routine work never takes money that could have paid for it.
- Nothing is deferred that the year's unspent money could pay for.
- Each year, every asset that's due is either renewed or deferred, exactly once, and no other is.
  Whether it's safety-critical follows from that year's condition, and its price is as in step 1.
  The backlog is the sum of the deferred prices.
- Deferred work is back the next year, in a worse condition unless it's already at 0, and still
  safety-critical if it was before.
- A renewed asset wears on from new, and no other asset ever improves.

## What's only tested
- The ranking of equally urgent jobs, the "due since" year, and the size of each year's decline.
  Whole forecasts are compared with a separate plain model, on generated parks.
- Reading the files and printing the report, including that each unfunded safety-critical asset is
  named in its year and at the end.
- That a forecast is refused only for a price or a backlog of more than about 92 quadrillion.
- Size: 50,000 assets over 30 years take about two seconds.
