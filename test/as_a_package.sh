#!/bin/sh
# Follows the README's example as it's written, which adds the package to a new project with only
# one grant. A package that isn't trusted can't use all of the language, and only this would notice.
set -eu
cd "$(dirname "$0")/.."
readme=$PWD/README.md
TMPDIR=$(mktemp -d)
export TMPDIR
trap 'rm -rf "$TMPDIR"' EXIT

# Prints the README's nth block in a language.
block() {
  awk -v fence="\`\`\`$1" -v wanted="$2" '
    $0 == fence { inside = (++seen == wanted); next }
    /^```/ { inside = 0 }
    inside' "$readme"
}

eval "$(block sh 1)"
test "$PWD/README.md" != "$readme"
block stet 1 > src/main.stet
eval "$(block sh 2)" > "$TMPDIR/printed"
test "$(tail -n 1 "$TMPDIR/printed")" = '[["x", "y"], ["y"]]'
test "$(block text 1)" = '[["x", "y"], ["y"]]'
