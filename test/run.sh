#!/bin/sh
# Runs README.md's demo with the built program, $PROGRAM, over real HTTP.
set -eu

demo=$(dirname "$0")/../demo
if [ "${1:-}" != served ]; then
  cat "$demo/stock.json" > stock.json
  exec python3 "$demo/with_servers.py" stock.json sh "$0" served
fi

expect_line() {
  tr -s ' ' < out | grep -qxF -- "$1" || { echo "expected '$1' in: $(cat out)"; exit 1; }
}

mkdir tubing
cp "$demo"/records/*.csv tubing

"$PROGRAM" trace tubing TUBE-1 > out
expect_line 'PACK-1 Export catheter 150 CATH-2 went into it'

"$PROGRAM" open tubing --id R-1 --reason 'The tubing may crack' > out
"$PROGRAM" update tubing --suspect TUBE-1 > out
expect_line 'Confirmed: recall notice to Acme for 120 of lot CATH-1 in shipment S1'
expect_line 'Total 1850 650 0 1200 985 180 25 10'

"$PROGRAM" update tubing --suspect TUBE-2 --clear TUBE-1 > out
expect_line 'Confirmed: release of lot CATH-1'
test "$(grep -c Confirmed out)" = 6

"$PROGRAM" report tubing > out
expect_line 'Total 1250 450 0 800 660 140 0 0'

expect_customers() {
  code=0
  "$PROGRAM" customers tubing > out || code=$?
  test "$code" = "$1"
  expect_line "$2"
}

expect_customers 4 'Acme CATH-3 80 80 0 0 0 0 80 chase'

env -u WAREHOUSE_URL -u WAREHOUSE_TOKEN -u NOTICES_URL -u NOTICES_TOKEN \
  "$PROGRAM" reply tubing --customer Acme --lot CATH-3 --returning 50 --used 30 > out
expect_line 'Acme, lot CATH-3: 50 returning, 0 destroyed, 30 used, of 80 told'
"$PROGRAM" reply tubing --customer Borealis --lot PACK-1 --destroyed 60 > out
expect_customers 4 'Acme CATH-3 80 80 0 0 30 50 0 waiting'

sed '/CATH-3/{s/120/170/;s/80/80, "returned": 50/;}' "$demo/stock.json" > stock.json
expect_customers 0 'Customers done: 2 of 2'

sed s/Acme/Zenith/ "$demo/stock.json" > stock.json
env -u WAREHOUSE_URL -u WAREHOUSE_TOKEN -u NOTICES_URL -u NOTICES_TOKEN \
  "$PROGRAM" rename tubing --customer Acme --to Zenith > out
expect_line 'Acme is now Zenith, with 80 told'
expect_customers 4 'Zenith CATH-3 80 80 0 0 30 50 0 waiting'

"$PROGRAM" update tubing --suspect TUBE-1 --clear TUBE-2 > out
expect_line 'Confirmed: recall notice to Zenith for 120 of lot CATH-1 in shipment S1'
expect_line 'Confirmed: release notice to Zenith for 80 of lot CATH-3 in shipment S1'
test "$(grep -c notice out)" = 2
