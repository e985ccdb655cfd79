#!/bin/sh
# Copies examples/restarts into a program of its own, as a user would. Runs its tests there, and
# then runs it on the real disk.
set -eu

package=$PWD
program=$(mktemp -d)
trap 'rm -rf "$program"' EXIT

stet new "$program" tool empty
cd "$program"
stet add "$package" utility/othello
example=$package/examples/restarts
sed 's|^import othello |import utility/othello |' "$example/main.stet" > src/main.stet
cp "$example/main.tests" src/
stet needs src/main.stet --fix
stet test --thorough

stet build --dev src/main.stet -o example
changes=2
for collector in 8 9 10 11 12; do
  test "$(./example 2> log.txt)" = "$collector
$changes changes in the list"
  test ! -s log.txt
  changes=0
done
