#!/bin/sh
# Follows README.md as a new user would: adds the package to a new program, and runs the first
# example there.

set -eu

package=$PWD
work=$(mktemp -d)
trap 'rm -rf "$work"' EXIT

# Runs a stet command, and expects it to pass.
passes() {
  status=0
  stet "$@" > "$work/log" 2>&1 || status=$?
  if [ "$status" -ne 0 ] || ! grep -q "^$1: passed\.$" "$work/log"; then
    cat "$work/log"
    echo "'stet $*' should pass. Its status was $status."
    exit 1
  fi
}

# Prints README.md's first block in this language.
first_block() {
  awk -v start='```'"$1" 'inside && $0 == "```" { exit } inside; $0 == start { inside = 1 }' \
    "$package/README.md"
}

cd "$work"
stet new trial tool empty > /dev/null
cd trial
passes add "$package" local/baselines

first_block stet > src/main.stet
stet build -o "$work/example"
"$work/example" > "$work/printed"
first_block text | diff - "$work/printed"
