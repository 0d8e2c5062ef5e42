#!/bin/sh
# Tests the output and exit codes of the built program, $PROGRAM. It runs in an empty folder.
set -eu

# Runs a command, saves what it prints in the files out and err, and checks its exit code.
expect_exit() {
  expected_code=$1
  shift
  code=0
  "$@" > out 2> err || code=$?
  if [ "$code" != "$expected_code" ]; then
    echo "$*: expected exit code $expected_code, but got $code: $(cat err)"
    exit 1
  fi
}

expect_text() {
  grep -qF -- "$2" "$1" || { echo "expected '$2' in $1, but got: $(cat "$1")"; exit 1; }
}

# The whole year's check takes about a minute, so slow/example.sh runs that.
sed 's/"cell_size_m"/"model": {"mooring_days": 30}, &/' "$(dirname "$0")/../example/old-dock.json" > plan.json
expect_exit 0 "$PROGRAM" plan.json --together 1
expect_text out 'Recommended: Graving Dock,'
expect_text out '30 for this layout, 15 for lower ranks.'
expect_text out 'too fast at Houseboats'
expect_text out 'Cut off from the sea: 15 cells'

# The README's map.
expect_text out 'Each digit in a map is 12 h of clearing time'
expect_text out ' 3 ~ . . . 5 6 6 6 6 . . . . . 6 6 6 6 . . . . . . X X X . . . . .'
expect_text out '14 ~ 2 2 3 3 2 2 2 2 1 1 1 1 1 1 1 1 1 ^ ^ ^ 3 3 3 4 4 4 5 5 . . .'

# The README's worked example of a frontage.
east_end='{"name": "East end", "from": {"row": 10, "column": 27}, "to": {"row": 17, "column": 29}, "clear_within_h": 60}'
sed "s/\"cell_size_m\"/\"frontages\": [$east_end], &/" plan.json > frontages.json
expect_exit 0 "$PROGRAM" frontages.json --together 1
expect_text out 'Recommended: East Quay,'
expect_text out '31.8 h  misses East end'
expect_text out 'East end  row 10, column 29       72.8 h    60 h  missed'
expect_text out 'East end  row 10, column 27       49.5 h    60 h'

# The README's worked example of a promised culvert.
sed 's/"clear_within_h": 60/"clear_within_h": 80/' frontages.json > promised.json
expect_exit 0 "$PROGRAM" promised.json --promised 'Graving Dock'
expect_text out 'Recommended: East Quay + Graving Dock,'
expect_text out 'Only layouts with Graving Dock were tried.'
expect_text out '11.8 h  misses East end'

expect_exit 2 "$PROGRAM" missing
expect_text err 'no such file or folder'

expect_exit 0 "$PROGRAM" --help
expect_text out usage
