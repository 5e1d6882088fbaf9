#!/bin/sh
# Exports are only readable under the evaluator that they came from, so a program that would make
# two evaluators out of one has to be refused.
set -eu
package=$(cd "$(dirname "$0")/.." && pwd)
project=$(mktemp -d)
trap 'rm -rf "$project"' EXIT
cd "$project"

head -n 1 "$package/package.stet" > package.stet
stet add "$package" local/reexports > add.log 2>&1 || grep -q 'may use tasks' add.log
echo '  may use tasks' >> package.stet

# The argument is the second evaluator.
write_program() {
  cat > main.stet <<END
import local/reexports

fn main() {
  first = reexports.new()
  second = $1
  earlier = with reexports.Evaluator = take first {
    reexports.exports_of("a.js", (_, edit module) => module.declare("x"))
  }

  with reexports.Evaluator = take second {
    _ = reexports.exports_of("a.js", (_, edit module) => module.declare("y"))
    Console.print("{earlier.names()}")
  }
}
END
}

write_program 'reexports.new()'
stet build main.stet --dev -o example > build.log 2>&1
if ./example 2> run.log; then exit 1; fi
grep -q "another evaluator's" run.log

write_program 'copy first'
if stet build main.stet --dev -o example > build.log 2>&1; then
  echo "an answer that had only x reads as $(./example) under a copy of its evaluator"
  exit 1
fi

grep -q "can't be copied" build.log
