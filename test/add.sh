#!/bin/sh
# Follows README.md as a new user would: adds the package to a new program, and releases the first
# example there. What's proved in the package's own folder may not be in a user's copy, so all of
# that copy's guards and claims are proved too.

set -eu

package=$PWD
work=$(mktemp -d)
trap 'rm -rf "$work"' EXIT

# Runs a stet command, and expects it to pass with nothing reported as unproved.
passes() {
  status=0
  stet "$@" > "$work/log" 2>&1 || status=$?
  if [ "$status" -ne 0 ] || ! grep -q "^$1: passed" "$work/log" \
      || grep -qiE "unproved|not proved" "$work/log"; then
    cat "$work/log"
    echo "'stet $*' should pass, with nothing unproved. Its status was $status."
    exit 1
  fi
}

# Prints README.md's first block in this language.
first_block() {
  awk -v start='```'"$1" 'inside && $0 == "```" { exit } inside; $0 == start { inside = 1 }' \
    "$package/README.md"
}

cd "$work"
stet new trial tool empty > /dev/null
cd trial
passes add "$package" local/baselines
passes prove deps

first_block stet > src/main.stet
passes release
out/main > "$work/printed"
first_block text | diff - "$work/printed"
