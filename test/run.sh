#!/bin/sh
# Runs the built program, $PROGRAM, on the demo's records.
set -eu

demo=$(dirname "$0")/../demo
mkdir tubing
cp "$demo"/records/*.csv tubing

"$PROGRAM" trace tubing TUBE-1 > out
grep -q 'PACK-1 .* CATH-2 went into it' out
