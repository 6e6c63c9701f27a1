#!/bin/sh
# Runs the built program, $PROGRAM, on a real disk. It starts in an empty folder.
set -eu

mkdir shared public
cat > shared/policy.json <<'END'
{"run_hours": [0, 12], "deadline_minutes": 90, "pieces": [{"name": "wind", "rule": "required"}]}
END

echo gale > wind
"$PROGRAM" --shared shared --public public deposit --run 2020-01-07T12Z --for 2020-01-07T18Z wind wind
cmp wind public/2020-01-07T18Z/run-2020-01-07T12Z/r1/pieces/wind
