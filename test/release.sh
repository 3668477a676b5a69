#!/bin/sh
# Releases programs that import the package, each in a project of its own. Such a release proves
# again whatever the package's code relies on, so it can fail where the package's own passes.
set -e

package=$(pwd)
folder=$(mktemp -d)
trap 'rm -rf "$folder"' EXIT

# Takes the name of a program in test/importers/, and what it should print.
check() {
  stet new "$folder/$1" tool empty
  cd "$folder/$1"
  stet add "$package" local/swaps
  sed 's|^import swaps|import local/swaps|' "$package/test/importers/$1.stet" > src/main.stet
  stet release -o out/program
  out/program > printed
  echo "$2" | diff - printed
}

check take_back 0
