#!/bin/sh
# Adds the package to an empty program, and proves and runs README.md's example there. An importer
# proves some of the package's claims again, without the help of proofs/found/ or proved.stet.
set -eu

package=$PWD
program=$(mktemp -d)
trap 'rm -rf "$program"' EXIT

stet new "$program" tool empty
cd "$program"
stet add "$package" utility/othello
sed -n '/^```stet$/,/^```$/p' "$package/README.md" | grep -v '^```' > src/main.stet
rm -f src/main.tests
stet prove --thorough
test "$(stet run src/main.stet)" = 512
