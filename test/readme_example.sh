#!/bin/sh
# Adds the package to a new program that's just one of README.md's examples, as a user would.
# Inlined calls bring their guards with them, so only this shows whether a user is warned of any.
set -eu

package=$PWD
program=$(mktemp -d)
trap 'rm -rf "$program"' EXIT

stet new "$program" tool empty
cd "$program"
stet add "$package" local/marker

# Checks, proves and runs the example with this number, and leaves its output in printed.txt.
try_example() {
  awk -v wanted="$1" '/^```/ { shown = /stet/ && ++seen == wanted; next } shown' \
    "$package/README.md" > src/main.stet

  stet check -v src/main.stet > checked.txt 2>&1 || { cat checked.txt; exit 1; }
  if grep unproved checked.txt; then exit 1; fi

  # A `proved require` on any `pub` function would have every user prove the package again.
  stet prove > proved.txt 2>&1 || { cat proved.txt; exit 1; }
  if grep '^Proved' proved.txt; then exit 1; fi

  stet run src/main.stet > printed.txt
}

try_example 1
diff - printed.txt <<END
peak 52920, largest slice 200
peak 94416, largest slice 200
peak 94416, largest slice 200
peak 94416, largest slice 200
END

# README.md shows that output.
awk '/^```/ { shown = /text/; next } shown' "$package/README.md" | diff - printed.txt

try_example 2
diff - printed.txt <<END
icon: loaded
intro: gave up
movie: out of memory
level: loaded
END

try_example 3
echo 'the last item is in slot 3' | diff - printed.txt
