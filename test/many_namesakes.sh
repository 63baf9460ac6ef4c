#!/bin/sh
# A record mustn't be compared with each one above it, or one common name would stall the report.
set -eu

. "$(dirname "$0")/policy.sh"
write_policy

# Ana is hired twice in every month of 9,900 years, latest first. If $1 is 1, she leaves a day later.
staff() {
  awk -v leaves="$1" 'BEGIN {
    printf "["
    for (n = 9900 * 24 - 1; n >= 0; n--) {
      month = sprintf("%04d-%02d", int(n / 24), int(n / 2) % 12 + 1)
      by = "\"initiator\":\"employer\""
      printf "{\"name\":\"Ana\",\"events\":["
      printf "{\"on\":\"%s-0%d\",\"type\":\"posting\",\"city\":\"Lima\",%s}", month, n % 2 + 1, by
      if (leaves) printf ",{\"on\":\"%s-0%d\",\"type\":\"separation\",%s}", month, n % 2 + 2, by
      print n ? "]}," : "]}]"
    }
  }'
}

staff 1 > rehired.json
staff 0 > overlapping.json

# Each run needs about two seconds of CPU time.
ulimit -t 20

"$PROGRAM" days policy.json rehired.json --on 9999-12-31 --json > out
test "$(grep -c '"days":1,' out)" = 237600

status=0
"$PROGRAM" days policy.json overlapping.json --on 9999-12-31 > out 2> refusals || status=$?
test "$status" = 1
test ! -s out
test "$(grep -c ', Ana: overlaps employee ' refusals)" = 237599
