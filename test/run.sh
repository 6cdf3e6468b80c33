#!/bin/sh
# Plays the built program, $PROGRAM. It runs in an empty folder.
set -eu

"$PROGRAM" --help | grep -q usage
"$PROGRAM" --seed 1 < /dev/null | grep -q 'Strip C'
