#!/bin/sh
# Adds the package to a new program that's just README.md's example, as a user would. The calls that
# are inlined bring their guards with them, so only this shows whether a user is warned of any.
set -eu

package=$PWD
program=$(mktemp -d)
trap 'rm -rf "$program"' EXIT

stet new "$program" tool empty
cd "$program"
stet add "$package" local/marker
sed -n '/^```stet$/,/^```$/p' "$package/README.md" | grep -v '^```' > src/main.stet

stet check -v src/main.stet > checked.txt 2>&1 || { cat checked.txt; exit 1; }
if grep unproved checked.txt; then exit 1; fi

# A `proved require` on any `pub` function would have every user prove the package again.
stet prove > proved.txt 2>&1 || { cat proved.txt; exit 1; }
if grep '^Proved' proved.txt; then exit 1; fi

stet run src/main.stet > printed.txt
grep -q '^peak [0-9]*, largest slice 200$' printed.txt
