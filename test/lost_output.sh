#!/bin/sh
# A report that couldn't be written must never look like a success.
set -eu

if [ ! -w /dev/full ]; then
  echo "this system has no /dev/full" > "$SKIP_FILE"
  exit 0
fi

cat > policy.json <<'END'
{
  "home": "Home", "weighted_days_per_trip": 1, "repayment_months": 1, "credit_months": 1,
  "grades": { "X": { "weight": 1, "tour_months": 1 } }, "cities": { "Home": {} }
}
END
echo '[{ "name": "Ana", "events": [] }]' > staff.json

for command in standing days; do
  code=0
  "$PROGRAM" "$command" policy.json staff.json --on 2026-01-01 > /dev/full 2> errors || code=$?
  test "$code" = 3
  test "$(cat errors)" = 'postings: the output is incomplete: "standard output": the disk is full'
done
