#!/bin/sh
# Adds the library to a new project, as its user would, and runs README.md's sample there.
set -eu
library=$(cd "$(dirname "$0")/.." && pwd)
scratch=$(mktemp -d)
trap 'rm -rf "$scratch"' EXIT

stet new "$scratch/user" tool empty
cd "$scratch/user"
stet add "$library" acme/migration
sed -n '/^```stet$/,/^```$/p' "$library/README.md" | grep -v '^```' > src/sample.stet
cp "$library"/example/*.json src/

cat > src/main.stet <<'END'
import acme/migration { Customer }
import json
import time { Date }
import ./sample

const rules_json: Str = embed "rules.json"
const customers_json: Str = embed "customers.json"

fn main() {
  today = Date.parse("2027-01-06") else panic("that's a date")
  customers = json.decode_strict<List<Customer>>(customers_json)
  sample.print_plan(rules_json, json.encode(customers[1]), today)
}
END

stet run src/main.stet > printed.txt
echo "tell them by 2027-01-11: the bill is 7.50 from 2027-02-10" | diff - printed.txt
