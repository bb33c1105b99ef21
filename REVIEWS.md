# Reviews

## 2027-01-06, at c71ba5b
No bug found, beyond a gap that README.md already names (the first below).

### For the owner to decide
Each of these was seen in the built program. The worst is first.

1. **Ditto marks can still hide a dangerous asset, if its row leaves off a blank last cell.** That's
   an easy slip now that `promised` is a last column that's mostly blank. With the example's other
   three files:

       id,name,type,quantity,condition,promised
       PG-1,Elm Street,playground,1,90,
       PG-2,",playground,1,10
       PG-3,",playground,1,90,yes

   PG-2 takes PG-3's condition, and nothing is ever due. Even with a budget of 0, the report ends
   "No safety-critical work goes unfunded." and exits with 0, though PG-2 needs 95,000.00. The file is
   valid CSV, but a planner sees three rows, and rule 8 in NOTES.md has each forecast or the file
   refused. Either slip alone is refused. The other named case, a quote that joins the header to the
   last line, loses the whole inventory as quietly, but is far less likely. Should these be refused?
2. **A near miss in the `promised` heading drops every promise, with no warning.** Under `Promised?`
   or `promise`, README.md's two benches, with money for one, renew the pond's and defer the
   memorial. Other columns are ignored by design, and the report doesn't mark promises, so nothing
   shows it. Should such a heading be refused, or warned of?
3. **A thousands comma passes if the row also leaves off an unused last cell.** Under
   `year,budget,notes`, the row `2027,120,000` is a budget of 120.00. Under
   `type,up_to,decline,cost,notes`, `bench,100,5,1,200` prices a bench at 1.00. README.md rules out
   such commas, and without the extra column the row is refused. Is that enough?
4. **The check for stray quotes refuses some good files.** Under `year,budget,notes`, a quoted note
   with the two lines `Approved` and `Grant of 1,250,000 pending` is refused, as NOTES.md says it
   will be. The message gives the line and what to change.

The open question in NOTES.md still needs an answer. The program does as it says there: with money
for just the playground, an unpromised dangerous one is renewed and a promised bench waits.

Two gaps that the owner has already settled behave as described. `1.500` is read as 1.50. And since
the reserve looks only one year ahead, 600.00 spent on benches in 2027 left a playground 600.00 short
in 2029.

### What was tried
- 4,000 random parks against a model written for this review, with exact fractions, comparing every
  word of the report. They had many ties, conditions on thresholds and band edges, free work, empty
  budgets, falling prices, and shuffled rows and columns, with and without promises, a reserve and a
  cap. All matched, including 259 promised jobs that were held back.
- Odd text: a byte-order mark, CR and CR LF endings, UTF-16, Latin-1, semicolons, inch marks, control
  characters in names, ids that look alike, an empty file, one pasted in twice, and files cut short.
  One cut inside its last number is taken as written, since a last line needn't end in a newline.
- Odd numbers and options, and the largest amount, a cent more, and funds that outgrow it.
- Input through a link and through pipes, the report piped back in, a folder, a missing file, and
  output to a full disk.
- Size, with a reserve and promises: 50,000 assets took 1 s over 30 years and 4 s over 100. A million
  took 25 s and 2 GB over 30 years. Eight assets over 9,999 years took 5 s, and 2,000 assets with
  10,000 condition rows for each type took 2 s.
- Each thing that README.md calls proved, against its claims. They bear it out, but it didn't say
  plainly that the first two cases above lie outside what's proved of reading.

## 2027-01-06, a second look, at 7f3445d
No bug found. The first two cases below follow the tickets' rules exactly, but defeat their purpose.

### For the owner to decide
Each of these was seen in the built program. The worst is first. Cases 1 and 2 use `--inflation 0
--reserve 0`, a budget of 0 for 2028, and these tables:

    type,due_at,critical_at      type,up_to,decline,cost
    playground,45,30             playground,100,10,600
    bench,45,never               playground,30,10,1500
                                 bench,100,5,100

1. **With a reserve, promising a renewal can be what loses it.** With 700 for 2027:

       id,name,type,quantity,condition,promised
       B1,Memorial,bench,1,40,yes
       B2,Pond,bench,1,44,
       P1,Elm,playground,1,35,

   With `no` for the memorial, P1 and the memorial are renewed. With `yes`, P1 and the *pond's* bench
   are, and the memorial is `deferred (saving)` and never renewed, though nothing is saved and the
   year ends with no shortfall. The promise gives it its one turn before P1 clears the shortfall.
   That's as "each job is decided once" has it, but a planner who reads that a promised job "goes
   ahead" would expect the memorial. It's rare: promising one asset delayed it in 1 of 1,000 random
   parks on the example's tables, and hastened it in 14. Should a held-back job get another turn once
   the shortfall has fallen?
2. **With a cap, a bench can take the money that would have prevented next year's danger.** With
   1,000 for 2027 and `--reserve-cap 500`:

       id,name,type,quantity,condition,promised
       B1,Memorial,bench,5,40,yes
       P1,Elm,playground,1,35,

   The benches get 500.00, as money that "would lapse anyway". Then P1, at 600.00, doesn't fit, and
   in 2028 it's UNFUNDED SAFETY at 1,500.00. The report does warn of that. But without the promise,
   or without the cap, P1 is renewed, nothing lapses and nothing is unsafe. Unpromised benches at
   condition 20 do the same harm. So routine work "never makes next year's shortfall larger" (rule 2
   in NOTES.md) only as reckoned at each job's turn, and not as the year turns out. Is that enough?
3. **A thousands comma can hide a dangerous asset.** This is the last review's third case, but in the
   inventory, where the report shows no odd figure to give it away. Under
   `id,type,quantity,condition,notes`, the row `PA-1,path,1,080,10` is 1 metre at condition 80. With
   the example's other files, the report ends "No safety-critical work goes unfunded." Written as
   `PA-1,path,1080,10,` it's UNFUNDED SAFETY at 140,400.00. It takes both the comma and the missing
   last cell, and either alone is refused.
4. **Ditto marks can hide a row of conditions too,** as they hide an asset in the last review's first
   case. Under `type,unit,up_to,decline,cost,notes`, the three rows `playground,each,100,10,600,` and
   `playground,",30,10,1500` and `playground,",10,10,2000,` price a playground at condition 20 at
   600.00, not 1,500.00. So a budget of 1,000 seems to make it safe.
5. **An inventory with only its header gets the same report as a healthy park.** NOTES.md allows an
   empty one, but an export that lost its rows gives "No safety-critical work goes unfunded." Should
   the report say how many assets were read? That would also show up assets lost to stray quotes.

### What was tried
- 1,000 random parks of 20 assets over 10 years, changing one thing and comparing the reports: adding
  a promise, a reserve or a vast cap, dropping the last years, and moving every year by 1,000. Only
  case 1 turned up. Without a reserve, a promise never delayed its asset.
- 3,486 pairs of stray quotes, in every two cells of an inventory with full rows. Rows were lost only
  where the header was joined to the last line, as README.md says.
- 10,000 runs with one of the four files damaged at random, some at the extremes of inflation. Each
  gave a report, or one line of refusal and no report. None crashed.
- Wide, combining and right-to-left text, and a name that imitates the report's own lines. Numbers as
  spreadsheets write them, such as `1.2E+05`, `(5)` and `1 000`. Swapped files, and `-` for a file.
  An invisible character in the `promised` heading has it ignored, like the last review's second case.
- Other shapes of large input: 100,000 assets that are all unsafe for 30 years took 4 s. 50,000 types,
  16,384 columns, a million blank rows, and a name of a million letters each took under 1 s.
