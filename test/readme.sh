#!/bin/sh
# Runs the README's example in a user's project. That project mustn't have to prove this package's
# claims, as it would if a function with a `proved require` were `pub` and not `internal`.
set -eu
package=$PWD
work=$(mktemp -d)
trap 'rm -rf "$work"' EXIT

block() { sed -n "/^\`\`\`$1\$/,/^\`\`\`\$/p" "$package/README.md" | sed '1d;$d'; }

cd "$work"
stet new user tool empty
cd user
stet add "$package" me/fieldguards
rm -f src/main.tests
block stet > src/main.stet
test "$(stet run src/main.stet)" = "$(block text)"

stet prove > ../proof.txt 2>&1 || { cat ../proof.txt; exit 1; }
if grep '^Proved' ../proof.txt; then
  echo "A user's project had to prove this package's claims."
  exit 1
fi
