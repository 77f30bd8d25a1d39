#!/bin/sh
# Tests the output and exit codes of the built program, $PROGRAM.
set -eu
example=$(dirname "$0")/../example

"$PROGRAM" "$example/cells.csv" "$example/designs.csv" > plan.txt
diff "$example/plan.txt" plan.txt

# A plan that couldn't be written mustn't look like a success, or like a short order.
code=0
"$PROGRAM" "$example/cells.csv" "$example/designs.csv" > /dev/full 2> error.txt || code=$?
[ "$code" = 3 ]
grep -q 'the plan is incomplete' error.txt

save() { "$PROGRAM" "$example/cells.csv" "$example/designs.csv" --record packs.csv --save; }

# Nor is such a plan saved.
echo design,pack,group,cell > packs.csv
code=0
save > /dev/full 2> error.txt || code=$?
[ "$code" = 3 ]
[ "$(cat packs.csv)" = design,pack,group,cell ]

save > plan.txt
[ "$(grep -c -e '^drill,1,' -e '^torch,[12],' packs.csv)" = 10 ]
