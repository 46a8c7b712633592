#!/bin/sh
# Proves and releases README.md's first example in a project of its own, as a user would. The
# package's own proofs can pass where a caller's don't, since `stet add` leaves proofs/found/ behind.
set -eu

package=$PWD
work=$(mktemp -d)
trap 'rm -rf "$work"' EXIT

# Prints the first block of README.md that's fenced as this language.
first_block() {
  awk -v fence="\`\`\`$1" '$0 == fence { inside = 1; next } inside && /^```/ { exit } inside' \
    "$package/README.md"
}

cd "$work"
stet new app tool
cd app
rm -r src/* test
stet add "$package" local/editions
first_block stet > src/main.stet
stet check --fix
stet prove --fresh
stet release

first_block text > ../expected
out/app > ../printed
diff ../expected ../printed
