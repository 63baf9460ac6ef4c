#!/bin/sh
# An extension mustn't go over all the earlier ones again, or a long tour would stall the report.
set -eu

. "$(dirname "$0")/policy.sh"
write_policy

# Three times in every month of 9,900 years, Ana's tour is extended to the end of that year.
awk 'BEGIN {
  printf "[{\"name\":\"Ana\",\"events\":["
  printf "{\"on\":\"0000-01-01\",\"type\":\"posting\",\"city\":\"Lima\",\"initiator\":\"employee\"}"
  for (n = 0; n < 9900 * 36; n++) {
    year = int(n / 36)
    on = sprintf("%04d-%02d-%02d", year, int(n / 3) % 12 + 1, n % 3 + 1)
    printf ",{\"on\":\"%s\",\"type\":\"extension\",\"until\":\"%04d-12-31\"}\n", on, year
  }
  print "]}]"
}' > staff.json

# Each run needs about a second of CPU time.
ulimit -t 15

"$PROGRAM" standing policy.json staff.json --on 9999-12-31 > out
grep -q ' 9899-12-31 (36,524 days overdue)' out

"$PROGRAM" days policy.json staff.json --on 9999-12-31 > out
test "$(grep -c 'at post' out)" = 1
