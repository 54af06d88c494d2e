#!/bin/sh
# Holds rule 7 on seeds 0 to 1,999, where the gate has time for only a hundred. It takes minutes.
set -e
cd "$(dirname "$0")/.."

# The gate would run any test that's in the project, so these are added to a copy of it.
work=$(mktemp -d)
trap 'rm -rf "$work"' EXIT
cp -R package.stet README.md src "$work"
cat >> "$work/src/balance/results.tests" <<'END'

test "in 2,000 weeks, the watcher wins every regular in at least 19 of 20" {
  set_time_limit(30m)
  expect weeks_with_every_regular(:watcher, 2000, first_seed: 0) >= 1900
}

test "in 2,000 weeks, the planner wins every regular in under half, whatever they aim at" {
  set_time_limit(30m)
  strategy = Strategy.tally_planner(each(0, 110, 115, 120, 1000))
  expect weeks_with_every_regular(strategy, 2000, first_seed: 0) < 1000
}
END

cd "$work"
stet test src/balance/results.tests --only "in 2,000 weeks" --optimized
