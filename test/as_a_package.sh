#!/bin/sh
# Adds the package to a new project with only the grant that the README names, and runs the README's
# example. A package that isn't trusted can't use all of the language, and only this would notice.
set -eu
package=$(cd "$(dirname "$0")/.." && pwd)
project=$(mktemp -d)
trap 'rm -rf "$project"' EXIT
cd "$project"

head -n 1 "$package/package.stet" > package.stet
stet add "$package" local/reexports > add.log 2>&1 || grep -q 'may use tasks' add.log
echo '  may use tasks' >> package.stet
awk '/^```stet/ { inside = 1; next } /^```/ { inside = 0 } inside' "$package/README.md" > main.stet
stet build main.stet --dev -o example
test "$(./example)" = '[["x", "y"], ["y"]]'
