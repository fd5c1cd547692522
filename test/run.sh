#!/bin/sh
# Runs the built program, $PROGRAM, on the example. It starts in an empty folder.
set -eu
examples=$(dirname "$0")/../examples

"$PROGRAM" "$examples/harbor.design" out > report
test "$(grep -c 'pairings met' report)" = 3
grep -qF -- '--color-badge: #ffcc00;' out/color-themes/css/dark.css
