#!/bin/sh
# Runs the built program on the files in example/, as README.md does.
set -eu

example=$(dirname "$0")/../example
forecast() {
  "$PROGRAM" --assets "$example/assets.csv" --budgets "$example/budgets.csv" \
    --types "$example/types.csv" --conditions "$example/conditions.csv" --inflation 3.5 "$@"
}

forecast > out
diff "$example/forecast.txt" out

forecast --reserve 0 > out
diff "$example/forecast-with-reserve.txt" out

# A report that can't be written isn't passed off as complete.
if [ -c /dev/full ]; then
  code=0
  forecast > /dev/full 2> err || code=$?
  [ "$code" = 3 ]
  grep -q 'the report is incomplete' err
fi
