#!/bin/sh
# Every example has to work in a program that has added the package, where the compiler is stricter
# than it is in here.
set -e
package=$PWD
folder=$(mktemp -d)
trap 'rm -rf "$folder"' EXIT

stet new "$folder/app" tool empty > /dev/null
cd "$folder/app"
stet add "$package" acme/repair > /dev/null

# Runs the program on standard input, which has to print what's in the file `expected`.
prints_as_expected() {
  sed 's|^import repair|import acme/repair|' > src/main.stet
  stet run src/main.stet > printed
  diff expected printed
}

# Prints one of README.md's blocks, given its language and its number among those.
readme_block() {
  awk -v fence='```'"$1" -v number="$2" '
    /^```/ { inside = ($0 == fence && ++seen == number); next }
    inside
  ' "$package/README.md"
}

for number in $(seq "$(grep -c '^```stet$' "$package/README.md")"); do
  readme_block text "$number" > expected
  readme_block stet "$number" | prints_as_expected
done

for demo in "$package"/demo/*.stet; do
  (cd "$package" && stet run "$demo") > expected
  prints_as_expected < "$demo"
done
