#!/bin/sh
# Checks that any caller can be proved and released. Run it from the package's folder after you
# change a claim, or code that one is about. It takes a few minutes, so the gate leaves it out.
set -eu

work=$(mktemp -d)
trap 'rm -rf "$work"' EXIT

# A caller may rely on any claim. So each has to be proved as it would be there: by the ordinary
# search, with no cache and no saved proofs.
mkdir "$work/proofs"
cp ./*.stet "$work"
cp proofs/*.stet "$work/proofs"
(cd "$work" && stet prove --fresh --time-limit none)

for caller in slow/callers/*.stet; do test/caller.sh "$caller"; done
