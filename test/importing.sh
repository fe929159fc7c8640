#!/bin/sh
# The demo has to work in a program that has added the package, where the compiler is stricter than
# it is in here.
set -e
package=$PWD
folder=$(mktemp -d)
trap 'rm -rf "$folder"' EXIT

stet new "$folder/app" tool empty
cd "$folder/app"
stet add "$package" acme/repair

sed 's|^import repair|import acme/repair|' "$package/demo/main.stet" > src/main.stet
stet run src/main.stet
