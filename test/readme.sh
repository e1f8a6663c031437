#!/bin/sh
# Runs each example in README.md as a user would, and compares what it prints with what's shown.
set -eu

package=$PWD
work=$(mktemp -d)
trap 'rm -rf "$work"' EXIT
cd "$work"
stet new . tool empty >/dev/null
stet add "$package" local/cover >/dev/null

# An example is a block of Stet, and the block of text that follows it.
awk '
  /^```stet$/ { file = "example" ++count ".source"; next }
  /^```text$/ { file = "example" count ".shown"; next }
  /^```$/ { file = "" }
  file { print > file }
' "$package/README.md"

for example in example*.source; do
  cp "$example" src/main.stet
  stet run src/main.stet > printed
  diff "${example%.source}.shown" printed
done
