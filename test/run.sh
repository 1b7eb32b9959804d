#!/bin/sh
# Runs the built program, $PROGRAM, and its C module on real files. It starts in an empty folder.
set -eu
examples=$(dirname "$0")/../examples

"$PROGRAM" record "$examples/march.keys" --out march.tj
test "$(head -c 4 march.tj)" = TJ01
