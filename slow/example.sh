#!/bin/sh
# Runs the built program, $PROGRAM, on the example, with the whole year's long check.
set -eu

report=$("$PROGRAM" "$(dirname "$0")/../example/old-dock.json" --together 1)
for expected in \
  'Recommended: Graving Dock,' \
  '365 for this layout, 15 for lower ranks.' \
  'too fast at Houseboats' \
  'Cut off from the sea: 15 cells'
do
  echo "$report" | grep -qF -- "$expected" || { echo "expected '$expected' in: $report"; exit 1; }
done
