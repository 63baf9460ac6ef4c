#!/bin/sh
# A report that couldn't be written must never look like a success.
set -eu

if [ ! -w /dev/full ]; then
  echo "this system has no /dev/full" > "$SKIP_FILE"
  exit 0
fi

. "$(dirname "$0")/policy.sh"
write_policy
echo '[{ "name": "Ana", "events": [] }]' > staff.json

for command in standing days; do
  code=0
  "$PROGRAM" "$command" policy.json staff.json --on 2026-01-01 > /dev/full 2> errors || code=$?
  test "$code" = 3
  test "$(cat errors)" = 'postings: the output is incomplete: "standard output": the disk is full'
done
