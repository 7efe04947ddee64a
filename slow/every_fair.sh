#!/bin/sh
# The tests whose titles begin "in every fair" try a few streets. This runs them on all 999, for
# each evening, in a copy of the project. It takes about nine minutes.
set -eu

copy=$(mktemp -d)
trap 'rm -rf "$copy"' EXIT
cd "$(dirname "$0")/.."
cp -R package.stet saved site "$copy"
cd "$copy"

sample=site/src/planner/planner.tests
grep -q '^pub const streets_tried = 5$' $sample
sed -i.old 's/^pub const streets_tried = 5$/pub const streets_tried = 999/' $sample
stet test --optimized --only "in every fair"
