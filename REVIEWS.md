# Reviews

## 2027-01-06, at c71ba5b
No bug found, beyond a gap that README.md already names (the first below).

### For the owner to decide
Each of these was seen in the built program. The worst is first.

1. **Ditto marks can still hide a dangerous asset, if its row leaves off a blank last cell.** That's
   an easy slip now that `promised` is a last column that's mostly blank. With the example's other
   three files:

       id,name,type,quantity,condition,promised
       PG-1,Elm Street,playground,1,90,
       PG-2,",playground,1,10
       PG-3,",playground,1,90,yes

   PG-2 takes PG-3's condition, and nothing is ever due. Even with a budget of 0, the report ends
   "No safety-critical work goes unfunded." and exits with 0, though PG-2 needs 95,000.00. The file is
   valid CSV, but a planner sees three rows, and rule 8 in NOTES.md has each forecast or the file
   refused. Either slip alone is refused. The other named case, a quote that joins the header to the
   last line, loses the whole inventory as quietly, but is far less likely. Should these be refused?
2. **A near miss in the `promised` heading drops every promise, with no warning.** Under `Promised?`
   or `promise`, README.md's two benches, with money for one, renew the pond's and defer the
   memorial. Other columns are ignored by design, and the report doesn't mark promises, so nothing
   shows it. Should such a heading be refused, or warned of?
3. **A thousands comma passes if the row also leaves off an unused last cell.** Under
   `year,budget,notes`, the row `2027,120,000` is a budget of 120.00. Under
   `type,up_to,decline,cost,notes`, `bench,100,5,1,200` prices a bench at 1.00. README.md rules out
   such commas, and without the extra column the row is refused. Is that enough?
4. **The check for stray quotes refuses some good files.** Under `year,budget,notes`, a quoted note
   with the two lines `Approved` and `Grant of 1,250,000 pending` is refused, as NOTES.md says it
   will be. The message gives the line and what to change.

The open question in NOTES.md still needs an answer. The program does as it says there: with money
for just the playground, an unpromised dangerous one is renewed and a promised bench waits.

Two gaps that the owner has already settled behave as described. `1.500` is read as 1.50. And since
the reserve looks only one year ahead, 600.00 spent on benches in 2027 left a playground 600.00 short
in 2029.

### What was tried
- 4,000 random parks against a model written for this review, with exact fractions, comparing every
  word of the report. They had many ties, conditions on thresholds and band edges, free work, empty
  budgets, falling prices, and shuffled rows and columns, with and without promises, a reserve and a
  cap. All matched, including 259 promised jobs that were held back.
- Odd text: a byte-order mark, CR and CR LF endings, UTF-16, Latin-1, semicolons, inch marks, control
  characters in names, ids that look alike, an empty file, one pasted in twice, and files cut short.
  One cut inside its last number is taken as written, since a last line needn't end in a newline.
- Odd numbers and options, and the largest amount, a cent more, and funds that outgrow it.
- Input through a link and through pipes, the report piped back in, a folder, a missing file, and
  output to a full disk.
- Size, with a reserve and promises: 50,000 assets took 1 s over 30 years and 4 s over 100. A million
  took 25 s and 2 GB over 30 years. Eight assets over 9,999 years took 5 s, and 2,000 assets with
  10,000 condition rows for each type took 2 s.
- Each thing that README.md calls proved, against its claims. They bear it out, but it didn't say
  plainly that the first two cases above lie outside what's proved of reading.
