#!/bin/sh
# Another project can add the library, and run README.md's example with it.
set -eu

library=$(cd "$(dirname "$0")/.." && pwd)
scratch=$(mktemp -d)
trap 'rm -rf "$scratch"' EXIT
cd "$scratch"

stet new payroll tool empty
cd payroll
stet add "$library" board/postings
cp "$library/demo/policy.json" src/
sed 's|^import postings |import board/postings |' "$library/demo/example.stet" > src/main.stet
stet build src/main.stet --dev -o example

test "$(./example)" = 'home trips earned: 1
still repayable: 1810.00'
