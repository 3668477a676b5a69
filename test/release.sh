#!/bin/sh
# Releases programs that import the package, each in a project of its own. Such a release proves
# again whatever the package's code relies on, so it can fail where the package's own passes.
set -e

package=$(pwd)
folder=$(mktemp -d)
trap 'rm -rf "$folder"' EXIT

# Takes the name of a program in importers/, and what it should print.
check() {
  stet new "$folder/$1" tool empty
  cd "$folder/$1"
  stet add "$package" local/swaps
  sed 's|^import swaps|import local/swaps|' "$package/importers/$1.stet" > src/main.stet
  stet release -o out/program > report 2>&1 || { cat report; exit 1; }
  out/program > printed
  echo "$2" | diff - printed

  # These programs have no claims. If the package leaves them none to prove either, then no other
  # choice of calls can fail for want of a proof.
  if grep '^Proved  *[1-9].* claim' report; then exit 1; fi
}

check take_back 0
check every_call '[Ann -> Bo -> Ann], worth 4 in 2 handovers
1 done, 1 offered
Dee can start [Dee -> Fay]'
