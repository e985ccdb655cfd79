#!/bin/sh
# Adds the package to an empty program, and proves and runs README.md's example there, and then
# examples/generations. An importer proves some of the package's claims again, without the help of
# proofs/found/ or proved.stet.
set -eu

package=$PWD
program=$(mktemp -d)
trap 'rm -rf "$program"' EXIT

stet new "$program" tool empty
cd "$program"
stet add "$package" utility/othello
rm -f src/main.tests

awk '/^```/ { is_stet = $0 == "```stet"; next } is_stet' "$package/README.md" > src/main.stet
stet prove --thorough
test "$(stet run src/main.stet)" = "7
512"

example=$package/examples/generations
sed 's|^import othello |import utility/othello |' "$example/main.stet" > src/main.stet
stet needs src/main.stet --fix
stet prove --thorough

# Each start takes the next generation from the saved counter.
for generation in 1 2; do
  test "$(stet run src/main.stet)" = 512
  test "$(cat generation.txt)" = $generation
done

# With a relay that's ahead of headquarters, the example says so and fails.
ahead='Directory.new(Settings { ..settings, generation: 200 }).snapshot()'
sed "s/snapshot = directory.snapshot()/snapshot = $ahead/" src/main.stet > ahead.txt
mv ahead.txt src/main.stet
if stet run src/main.stet 2> log.txt; then exit 1; fi
grep "from an earlier generation" log.txt
grep headquarters_is_behind log.txt
