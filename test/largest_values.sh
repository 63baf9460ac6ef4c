#!/bin/sh
# The largest weight, term and cost must give exact totals, for a large staff and the longest career.
set -eu

. "$(dirname "$0")/policy.sh"
days_per_trip=0.01 months=1200 weight=1000000
write_policy

# Prints $1 employees, who each ask to move on the first day of $2 years, from the year 0 on.
staff() {
  awk -v people="$1" -v years="$2" 'BEGIN {
    printf "["
    for (person = 0; person < people; person++) {
      printf "%s{\"name\":\"E%d\",\"dependents\":[\"D\"],\"events\":[", person ? "," : "", person
      for (year = 0; year < years; year++) {
        on = sprintf("\"on\":\"%04d-01-01\"", year)
        city = year % 2 ? "Suva" : "Lima"
        printf "%s{%s,\"type\":\"posting\",\"city\":\"%s\",", year ? "," : "", on, city
        printf "\"initiator\":\"employee\",\"cost\":92233720368547758.07},"
        printf "{%s,\"type\":\"arrival\",\"name\":\"D\"}\n", on
      }
      printf "]}"
    }
    print "]"
  }'
}

staff 5000 40 > many.json
"$PROGRAM" standing policy.json many.json --on 0040-01-01 > out
test "$(grep -c ' 1461000000000 left (1461000000000 earned, 0 taken)' out)" = 10000

# There are 3,652,424 days before the calendar's last.
staff 1 9900 > long.json
"$PROGRAM" standing policy.json long.json --on 9999-12-31 > out
test "$(grep -c ' 365242400000000 left (365242400000000 earned, 0 taken)' out)" = 2
test "$(grep -c '^Fell due' out)" = 9899
"$PROGRAM" days policy.json long.json --on 9999-12-31 > out
test "$(grep -c 'at post' out)" = 19800
