#!/bin/sh
# Runs the whole of a large game on all cores. These are the digests of its drops, chances and
# sources from before the package was tuned.
set -e
stet build bench/game.stet -o tmp/game
test "$(tmp/game)" = "12356734132396540351
2166274698271945757
15196214876857753988
10001070210217319616"
