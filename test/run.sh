#!/bin/sh
# Plays the built game, $PROGRAM, through a pipe.
set -eu

yes '' | head -n 30 | "$PROGRAM" > out
grep -q "^7:10. The Admiral's shadow trudges up" out
grep -q 'TUESDAY EVENING' out
