# The policy that the scripts share. With no #! line, this file isn't run as a script itself.

# Writes policy.json. Every number in it is 1, and the home city has no grade, unless the caller has
# set days_per_trip, months, weight or home_grades.
write_policy() {
  cat > policy.json <<END
{
  "home": "Home",
  "weighted_days_per_trip": ${days_per_trip:-1},
  "repayment_months": ${months:-1},
  "credit_months": ${months:-1},
  "grades": { "X": { "weight": ${weight:-1}, "tour_months": ${months:-1} } },
  "cities": {
    "Home": { ${home_grades:-} },
    "Lima": { "0000-01-01": "X" },
    "Suva": { "0000-01-01": "X" }
  }
}
END
}
