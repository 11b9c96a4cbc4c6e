#!/bin/sh
# Runs each program in README.md as a user would, and compares what it prints with the text there.
set -e
. test/new_importer.sh

# Prints the nth of README.md's blocks in this language.
block() {
  awk -v fence='```'"$1" -v wanted="$2" '
    /^```/ { is_inside = ($0 == fence && ++count == wanted); next }
    is_inside
  ' "$package/README.md"
}

count=$(grep -c '^```stet' "$package/README.md")
for n in $(seq "$count"); do
  block stet "$n" > src/main.stet
  stet run > printed.txt
  block text "$n" | diff - printed.txt
done
