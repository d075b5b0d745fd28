#!/bin/sh
# Runs README.md's first example as it says to, and compares what that prints with what it shows.
set -eu

package=$(pwd)
program=$(mktemp -d)
trap 'rm -rf "$program"' EXIT

# Prints the README's first block that's marked with a language.
first_block() {
  awk -v fence="\`\`\`$1" '$0 == fence { inside = 1; next } inside && /^```/ { exit } inside' \
    "$package/README.md"
}

cd "$program"
stet new . tool empty >/dev/null
stet add "$package" local/thresholds >add.log 2>&1 || { cat add.log; exit 1; }
first_block stet >src/main.stet
first_block text >expected.txt
stet run src/main.stet >found.txt
diff expected.txt found.txt
