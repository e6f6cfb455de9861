#!/bin/sh
# Builds every example in README.md in a project that has added this package, as a user would, and
# checks that each prints the block of text that follows it.
set -eu

package=$PWD
project=$(mktemp -d)
trap 'rm -r "$project"' EXIT
cd "$project"
stet new . tool empty
stet add "$package" local/fragments

# An example that starts on line N goes in shown/N.code, and what it prints in shown/N.text.
mkdir shown
awk '
  /^```stet$/ { start = NR; file = "shown/" start ".code"; next }
  /^```text$/ { file = "shown/" start ".text"; next }
  /^```/ && !file { print "README.md:" NR ": this block is neither stet nor text."; exit 1 }
  /^```/ { file = ""; next }
  file { print > file }
' "$package/README.md"

# None takes over a few seconds, and the rest of the time limit is for a slow or busy machine.
for code in shown/*.code; do
  echo "The example at README.md:$(basename "$code" .code)"
  cp "$code" src/main.stet
  stet build src/main.stet -o example
  timeout 60 ./example > printed
  diff "${code%.code}.text" printed
done
