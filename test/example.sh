#!/bin/sh
# Runs the built program on example/, and compares what it writes with the files there.
set -eu

example=$(dirname "$0")/../example
cp "$example/cuento.txt" "$example/Ana.md" "$example/Luis.md" "$example"/*.json .
"$PROGRAM" merge cuento.txt Ana.md Luis.md -o copy.md -r report.txt
diff "$example/copy.md" copy.md
diff "$example/report.txt" report.txt
"$PROGRAM" reject copy.md | cmp - cuento.txt

# The JSON files have the same marks.
"$PROGRAM" merge cuento.txt ana.json luis.json -o copy.md -r report.txt
diff "$example/copy.md" copy.md
sed 's/Ana\.md/ana.json/; s/Luis\.md/luis.json/' "$example/report.txt" | diff - report.txt
