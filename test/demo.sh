#!/bin/sh
# Builds the demo, and compares what it prints with the plans that were worked out by hand.
set -e

folder=$(mktemp -d)
trap 'rm -r "$folder"' EXIT

stet build demo/main.stet -o "$folder/demo"
"$folder/demo" > "$folder/printed"
diff - "$folder/printed" <<'END'
The first plan: worth 19, the best there is
  Ann -> Bo -> Cy -> Ann
  Dee -> Eli -> Fay -> Gus
Without Fay: worth 12, the best there is
  Ann -> Bo -> Cy -> Ann
  Dee -> Eli -> Gus
END
