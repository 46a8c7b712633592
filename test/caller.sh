#!/bin/sh
# Proves, releases and runs a program in a project of its own, as a user would. The package's own
# proofs can pass where a caller's don't, since `stet add` leaves proofs/found/ behind.
#
# The program is the file that's named, or else README.md's first example.
set -eu

package=$PWD
work=$(mktemp -d)
trap 'rm -rf "$work"' EXIT

# Prints the first block of README.md that's fenced as this language.
first_block() {
  awk -v fence="\`\`\`$1" '$0 == fence { inside = 1; next } inside && /^```/ { exit } inside' \
    "$package/README.md"
}

cd "$work"
stet new app tool
cd app
rm -r src/* test
stet add "$package" local/editions
if [ $# -eq 0 ]; then
  first_block stet
else
  sed 's|^import editions|import local/editions|' "$package/$1"
fi > src/main.stet

stet check --fix
stet prove --fresh
stet release
out/main > ../printed
if [ $# -eq 0 ]; then first_block text | diff - ../printed; fi
