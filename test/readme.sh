#!/bin/sh
# Runs each of the README's examples in a user's project, and checks that it prints the block of
# text that follows it.
set -eu

package=$PWD
work=$(mktemp -d)
trap 'rm -rf "$work"' EXIT

cd "$work"
awk '
  $0 == "```" { file = "" }
  file { print >file }
  $0 == "```stet" { file = ++count ".example" }
  $0 == "```text" { file = count ".printed" }
' "$package/README.md"

stet new user tool empty
cd user
stet add "$package" local/brackets

for example in "$work"/*.example; do
  cp "$example" src/main.stet
  stet run >printed.txt
  diff "${example%.example}.printed" printed.txt
done
