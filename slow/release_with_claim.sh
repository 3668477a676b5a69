#!/bin/sh
# Releases a program whose own claim rests on the package's, after every kind of change. Its release
# searches for those proofs afresh. Run this from the project's top.
set -e

package=$(pwd)
folder=$(mktemp -d)
trap 'rm -rf "$folder"' EXIT

stet new "$folder/importer" tool empty
cd "$folder/importer"
stet add "$package" local/swaps
cat > src/main.stet <<'END'
import local/swaps { Handover, Market, Offer }

fn change(edit market: Market) {
  claim every swap in market.confirmed() { swap.people.size >= 2 }

  market.add_offers([Offer { giver: "Ann", receiver: "Cy" }])
  market.add_donor("Ann")
  market.take_back([Handover { giver: "Ann", receiver: "Bo" }])
  market.withdraw("Bo")
  market.set_limits(longest_chain: 2)
  for swap in market.plan().swaps {
    market.confirm(swap)
    market.mark_done(swap)
  }
}

fn main() {
  var market = Market.new([Offer { giver: "Ann", receiver: "Bo" }], longest_circle: 3)
  change(edit market)
  Console.print("{market.done().size}")
}
END

stet release -o out/program
test "$(out/program)" = 1
