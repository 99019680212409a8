#!/bin/sh
# Adds the package to a program that has an older copy of it. Run this from the package's folder.
# It takes about a minute, and needs the git history.

set -eu

older=52de315
package=$PWD
work=$(mktemp -d)
trap 'rm -rf "$work"' EXIT

git archive -o "$work/older.tar" "$older"
cd "$work"
mkdir older
tar -x -f older.tar -C older

stet new trial tool empty > /dev/null
cd trial
stet add "$work/older" local/baselines
stet add "$package" local/baselines

# The older copy is gone.
for file in "$package"/*.stet; do
  cmp "$file" "deps/local.baselines/${file##*/}"
done
