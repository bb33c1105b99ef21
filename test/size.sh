#!/bin/sh
# Forecasts a large city's parks, 50,000 assets over 30 years, with and without a reserve and
# promises, and adds up what the report prints.
set -eu

example=$(dirname "$0")/../example
awk 'BEGIN {
  print "id,type,quantity,condition"
  split("playground path bench bench", types)
  for (n = 0; n < 50000; n++) print "A" n "," types[n % 4 + 1] "," (n % 4 == 1 ? 1 + n % 300 : 1) "," n % 101
}' > assets.csv
awk 'BEGIN { print "year,budget"; for (year = 2027; year < 2057; year++) print year ",150000000" }' > budgets.csv

forecast() {
  start=$(date +%s)
  "$PROGRAM" --assets assets.csv --budgets budgets.csv --types "$example/types.csv" \
    --conditions "$example/conditions.csv" --inflation 3.25 "$@" > out
  echo "50,000 assets over 30 years took $(( $(date +%s) - start )) s $*"

  # Each year's rows have to add up to its totals, and its spending has to be within its funds.
  awk '
    function cents(amount) { gsub(/[,.]/, "", amount); return amount + 0 }
    /^renewed/ { spent += cents($NF) }
    /^(deferred|UNFUNDED)/ { backlog += cents($NF) }
    /^Spent/ {
      if (spent != cents($2) || spent > cents($4) || backlog != cents($9)) { print "wrong: " $0; exit 1 }
      spent = backlog = 0
      years++
    }
    END { if (years != 30) exit 1 }
  ' out
}

forecast
forecast --reserve 1000 --reserve-cap 50000000

# No cent appears or vanishes, and a shortfall comes just before each year that has a warning.
awk '
  function cents(amount) { gsub(/[,.]/, "", amount); return amount + 0 }
  function check(holds) { if (!holds) { print "wrong at line " NR ": " $0; exit 1 } }
  BEGIN { carried = cents("1,000.00") }
  /^deferred \(saving\)/ { held_back++ }
  /^Spent/ { spent = cents($2); funds = cents($4) }
  /^Reserve/ {
    check(cents($2) == carried && funds == cents("150,000,000.00") + carried)
    carried = cents($5)
    check(funds == spent + carried + cents($8) && carried <= cents("50,000,000.00"))
    years++
  }
  /^Safety work in/ { short[$4] = 1 }
  /^WARNING/ { unfunded[$NF + 0] = 1 }
  END {
    check(years == 30 && held_back > 0)
    for (year = 2028; year <= 2057; year++) check(short[year] == unfunded[year])
  }
' out

# A column with no yes in it changes nothing. Promising every seventh asset does, and it all still
# adds up.
mv out unpromised
mv assets.csv plain.csv
promise() {
  awk -v word="$1" '{ print $0 "," (NR == 1 ? "promised" : NR % 7 ? "" : word) }' plain.csv > assets.csv
  forecast --reserve 1000 --reserve-cap 50000000
}

promise no
cmp out unpromised
promise yes
if cmp -s out unpromised; then exit 1; fi
