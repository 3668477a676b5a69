#!/bin/sh
# Follows README.md's example, and compares what it prints with what the page shows.
set -e

package=$(pwd)
folder=$(mktemp -d)
trap 'rm -rf "$folder"' EXIT

# Prints the page's block of code in this language.
block() {
  sed -n '/^```'"$1"'$/,/^```$/p' "$package/README.md" | grep -v '^```'
}

cd "$folder"
eval "$(block sh | sed 's/DIR/"$package"/')"
block stet > src/main.stet
stet run src/main.stet > printed
block text | diff - printed
