#!/bin/sh
# Another project can add the library, and run README.md's example with it.
set -eu

library=$(cd "$(dirname "$0")/.." && pwd)
scratch=$(mktemp -d)
trap 'rm -rf "$scratch"' EXIT
cd "$scratch"

stet new payroll tool empty
cd payroll
stet add "$library" board/postings
cp "$library/demo/policy.json" "$library/demo/staff.json" src/
sed 's|^import postings |import board/postings |' "$library/demo/example.stet" > src/main.stet
stet build src/main.stet --dev -o example

test "$(./example)" = "Mere Tane's trips left: 2
Tom Reid's trips left: 0
home trips earned: 1
still repayable: 1810.00"

# The example refuses a misspelt field.
sed 's|"cost": 12000|"costs": 12000|' "$library/demo/staff.json" > src/staff.json
stet build src/main.stet --dev -o example
status=0
./example > out 2> refusals || status=$?
test "$status" = 1
test ! -s out
grep -q 'employee 2, Tom Reid: .*Did you mean cost' refusals
