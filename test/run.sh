#!/bin/sh
# Plans the example sheet with the built program, $PROGRAM.
set -eu

example="$(dirname "$0")/../examples/startup"
"$PROGRAM" "$example.txt" > plan
diff "$example.plan" plan
"$PROGRAM" < "$example.txt" > plan
diff "$example.plan" plan
