#!/bin/sh
# A link to the story is still the story, whether it's symbolic or hard, so it's refused as an output.
set -eu

example=$(dirname "$0")/../example
cp "$example/cuento.txt" "$example/ana.json" .
ln -s cuento.txt symbolic.md
ln cuento.txt hard.md
for link in symbolic.md hard.md; do
  code=0
  "$PROGRAM" merge cuento.txt ana.json -o "$link" 2> error.txt || code=$?
  test "$code" = 2
  cmp "$example/cuento.txt" cuento.txt
done
