#!/bin/sh
# Forecasts a large city's parks, 50,000 assets over 30 years, and adds up what the report prints.
set -eu

example=$(dirname "$0")/../example
awk 'BEGIN {
  print "id,type,quantity,condition"
  split("playground path bench bench", types)
  for (n = 0; n < 50000; n++) print "A" n "," types[n % 4 + 1] "," (n % 4 == 1 ? 1 + n % 300 : 1) "," n % 101
}' > assets.csv
awk 'BEGIN { print "year,budget"; for (year = 2027; year < 2057; year++) print year ",150000000" }' > budgets.csv

start=$(date +%s)
"$PROGRAM" --assets assets.csv --budgets budgets.csv --types "$example/types.csv" \
  --conditions "$example/conditions.csv" --inflation 3.25 > out
echo "50,000 assets over 30 years took $(( $(date +%s) - start )) s"

# Each year's rows have to add up to its totals, and its spending has to be within its budget.
awk '
  function cents(amount) { gsub(/[,.]/, "", amount); return amount + 0 }
  /^renewed/ { spent += cents($NF) }
  /^(deferred|UNFUNDED)/ { backlog += cents($NF) }
  /^Spent/ {
    if (spent != cents($2) || spent > cents($4) || backlog != cents($9)) { print "wrong: " $0; exit 1 }
    spent = backlog = 0
    years++
  }
  END { if (years != 30) exit 1 }
' out
