#!/bin/sh
# The example in README.md has to run as it's shown.
set -eu
top="$(dirname "$0")/.."

# Prints the lines of README.md's code block number $2 of those in the language $1.
block() {
  awk -v opening='```'"$1" -v wanted="$2" '
    $0 == "```" { is_inside = 0 }
    is_inside { print }
    $0 == opening && ++seen == wanted { is_inside = 1 }' "$top/README.md"
}

block json 1 > input.json
diff "$top/examples/chain.json" input.json

"$PROGRAM" input.json > out
block text 1 | diff - out

"$PROGRAM" --statement input.json > out
block text 2 | diff - out
