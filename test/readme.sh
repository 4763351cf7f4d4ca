#!/usr/bin/env bash
# Runs README.md's example against the built server, and compares what it prints with what's shown.
set -eu

# The calendar repeats every 400 years, so these nights keep their weekdays and are never past.
sed -n '/^## Try it/,/^## The protocol/s/^    //p' "$(dirname "$0")/../README.md" \
  | sed "/^\$ stet build/d; s/7000/$PORT/; s/2030-/2430-/g" > example

# A command begins with a prompt, and its further lines are indented. The server goes in the
# background, in place of a terminal of its own.
grep -v '^[$ ]' example > shown
start='exec 9< <(exec "$PROGRAM"\1); trap "kill $!; wait $!" EXIT; head -n 1 <\&9'
sed -n 's/^[$ ] //p' example | sed "s|^tmp/main\(.*\)|$start|" > commands

grep -q CONFIRM commands
bash -eu commands > printed
diff shown printed
