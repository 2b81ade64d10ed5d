#!/bin/sh
# Plans the example sheet with the built program, $PROGRAM.
set -eu

example="$(dirname "$0")/../examples/startup"
"$PROGRAM" "$example.txt" > plan
diff "$example.plan" plan
"$PROGRAM" < "$example.txt" > plan
diff "$example.plan" plan

# A full disk loses the plan, which mustn't look like a success.
if [ -c /dev/full ]; then
  code=0
  "$PROGRAM" "$example.txt" > /dev/full 2> complaint || code=$?
  [ "$code" = 3 ]
  grep -q '^cheapest-way: the output is incomplete: ' complaint
fi
