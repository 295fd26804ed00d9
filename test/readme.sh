#!/bin/sh
# Runs the README's examples in a user's project. That project mustn't have to prove this package's
# claims, as it would if a function with a `proved require` were `pub` and not `internal`.
set -eu
package=$PWD
work=$(mktemp -d)
trap 'rm -rf "$work"' EXIT

# Prints the README's block of this language and number.
block() {
  awk -v start="\`\`\`$1" -v wanted="$2" '
    $0 == "```" { inside = 0 }
    inside { print }
    $0 == start { inside = ++seen == wanted }
  ' "$package/README.md"
}

cd "$work"
stet new user tool empty
cd user
stet add "$package" me/fieldguards
rm -f src/main.tests
for number in 1 2 3; do
  block stet $number > src/main.stet
  test -n "$(block text $number)"
  test "$(stet run src/main.stet)" = "$(block text $number)"

  stet prove > ../proof.txt 2>&1 || { cat ../proof.txt; exit 1; }
  if grep '^Proved' ../proof.txt; then
    echo "A user's project had to prove this package's claims."
    exit 1
  fi
done
