#!/bin/sh
# Checking each trip mustn't add up the whole career again, or a long one would stall the report.
set -eu

. "$(dirname "$0")/policy.sh"
home_grades='"0000-01-01": "X"'
write_policy

# In every month of 9,900 years, Ana serves one day, and spends the rest on the trip that it earned.
awk 'BEGIN {
  printf "[{\"name\":\"Ana\",\"events\":["
  printf "{\"on\":\"0000-01-01\",\"type\":\"posting\",\"city\":\"Lima\",\"initiator\":\"employer\"}"
  for (trip = 0; trip < 9900 * 12; trip++) {
    month = sprintf("%04d-%02d", int(trip / 12), trip % 12 + 1)
    if (trip > 0) printf ",{\"on\":\"%s-01\",\"type\":\"home_trip_end\"}", month
    printf ",{\"on\":\"%s-02\",\"type\":\"home_trip\"}\n", month
  }
  print "]}]"
}' > staff.json

# Each run needs about a second of CPU time.
ulimit -t 15

"$PROGRAM" standing policy.json staff.json --on 9999-12-31 > out
grep -q ' 0 left (118800 earned, 118800 taken), and 0.00 ' out

"$PROGRAM" days policy.json staff.json --on 9999-12-31 > out
test "$(grep -c 'home trip' out)" = 118800
