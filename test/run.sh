#!/bin/sh
# Tests the output and exit codes of the built program, $PROGRAM. It runs in an empty folder.
set -eu
. "$(dirname "$0")/helpers.sh"

example="$(dirname "$0")/../example"
expect_exit 1 "$PROGRAM" "$example/campaign.json" "$example/prices.csv" "$example/sales.csv"
diff "$example/report.txt" out

expect_exit 2 "$PROGRAM" missing missing missing
expect_text err 'no such file or folder'

expect_exit 0 "$PROGRAM" --help
expect_text out usage
