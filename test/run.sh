#!/bin/sh
# Runs README.md's demo with the built program, $PROGRAM, over real HTTP.
set -eu

demo=$(dirname "$0")/../demo
[ "${1:-}" = served ] || exec python3 "$demo/with_servers.py" "$demo/stock.json" sh "$0" served

expect_line() {
  tr -s ' ' < out | grep -qxF -- "$1" || { echo "expected '$1' in: $(cat out)"; exit 1; }
}

mkdir tubing
cp "$demo"/records/*.csv tubing

"$PROGRAM" trace tubing TUBE-1 > out
expect_line 'PACK-1 Export catheter 150 CATH-2 went into it'

"$PROGRAM" open tubing --id R-1 --reason 'The tubing may crack' > out
"$PROGRAM" update tubing --suspect TUBE-1 > out
expect_line 'Confirmed: recall notice to Acme for 120 of lot CATH-1 in shipment S1'
expect_line 'Total 1850 650 0 1200 985 180 25 10'

"$PROGRAM" update tubing --suspect TUBE-2 --clear TUBE-1 > out
expect_line 'Confirmed: release of lot CATH-1'
test "$(grep -c Confirmed out)" = 6

"$PROGRAM" report tubing > out
expect_line 'Total 1250 450 0 800 660 140 0 0'
