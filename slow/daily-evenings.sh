#!/bin/sh
# Checks that the stable can be filled on every daily evening from the first year given to the last.
# Each year takes two or three minutes of one core. The tests are added to a scratch copy of the
# project, so that the gate doesn't run them.
set -eu
first=${1:-2027}
last=${2:-2042}

cd "$(dirname "$0")/.."
scratch=$(mktemp -d)
trap 'rm -rf "$scratch"' EXIT
git ls-files -z | tar --null -T - -cf - | tar -xf - -C "$scratch"
cd "$scratch"

for year in $(seq "$first" "$last"); do
  cat >> site/src/nights.tests <<END

test "every day of $year" {
  set_time_limit(60m)
  expect unfilled_days($year) == []
}
END
done

stet test --optimized site/src/nights.tests --only "every day of"
