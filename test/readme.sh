#!/bin/sh
# README.md's first example runs as it's shown.
set -e
. test/helpers.sh

# Prints README.md's first block of code in the language $1.
first_block() {
  awk -v start='```'"$1" 'inside && /^```/ { exit } inside; $0 == start { inside = 1 }' \
    "$package/README.md"
}

cd "$scratch"
eval "$(first_block sh | sed 's/PATH/"$package"/')"
first_block stet > src/main.stet
stet run src/main.stet > output
first_block text | diff - output
grep -q 'full flush' output
