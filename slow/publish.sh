#!/bin/sh
# Checks that a release of the package passes its proofs on. If not, `stet publish` only warns.
set -e
cd "$(dirname "$0")/.."
folder=$(mktemp -d)
trap 'rm -rf "$folder"' EXIT

# `stet publish` writes package.proved into the project, and is refused while an earlier one is
# there. So this publishes a copy that has none, and leaves the project as it was.
cp -R . "$folder/sixtyfour"
rm -f "$folder/sixtyfour/package.proved"
(cd "$folder/sixtyfour" && stet publish ../release sixtyfour 1.0.0) 2>&1 | tee "$folder/report"
grep -q 'Programs that trust sixtyfour will assume its claims' "$folder/report"

# A program that trusts a release loads none of its proofs folders, so it can fail in other ways.
slow/importers.py --trust "$folder"/release/*.tar
