#!/bin/sh
# One record with a long list of dependents mustn't hold up everyone's report.
set -eu

. "$(dirname "$0")/policy.sh"
write_policy

# A dependent arrives in each of 1,500 years.
awk 'BEGIN {
  printf "[{\"name\":\"Ana\",\"dependents\":[\"D1\""
  for (year = 2; year <= 1500; year++) printf ",\"D%d\"", year
  printf "],\"events\":["
  printf "{\"on\":\"0000-01-01\",\"type\":\"posting\",\"city\":\"Lima\",\"initiator\":\"employer\"}"
  for (year = 1; year <= 1500; year++) {
    printf ",{\"on\":\"%04d-01-01\",\"type\":\"arrival\",\"name\":\"D%d\"}\n", year, year
  }
  print "]}]"
}' > staff.json

# Each run needs about a second of CPU time.
ulimit -t 15

"$PROGRAM" standing policy.json staff.json --on 1500-01-08 > out
test "$(grep -c '^  D.* (at post)' out)" = 1500
grep -q '^  D1500 (at post)  7 left (7 earned, 0 taken)' out

"$PROGRAM" days policy.json staff.json --on 1500-01-08 > out
test "$(grep -c 'at post' out)" = 1501
