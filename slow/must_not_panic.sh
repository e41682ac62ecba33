#!/bin/sh
# Releases a user's program that says `must not panic`. The package's own proofs don't settle that,
# since a user's release proves the guards again, from less.
#
# Run it from the package's folder after changing any code or proof. The gate doesn't, since it takes
# a minute and a half with an empty cache.
set -eu

package=$PWD
work=$(mktemp -d)
trap 'rm -rf "$work"' EXIT

cd "$work"
stet new user tool empty
cd user
stet add "$package" local/brackets

# Releases the program on standard input, as out/main.
release() {
  { printf 'must not panic\n\n'; cat; } >src/main.stet
  stet release
}

# Prints the first block of code in this language from the README's section on comparing.
readme_block() {
  awk -v opening="\`\`\`$1" '
    $0 == "## Comparing sources" { in_section = 1 }
    in_block && $0 == "```" { exit }
    in_block { print }
    in_section && $0 == opening { in_block = 1 }
  ' "$package/README.md"
}

readme_block stet | release
out/main >printed.txt
readme_block text | diff - printed.txt

sed 's|^import brackets|import local/brackets|' "$package/slow/every_call.stet" | release
