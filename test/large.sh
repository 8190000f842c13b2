#!/bin/sh
# Replays a scan on a store of 256 MiB with the built program, $PROGRAM.
set -eu

"$PROGRAM" replay store scan --pages 65536 --fast-pages 4100 --writes 2 --quiet > out
cat out

# The working set fills all 512 slots, and the pass moves nothing.
grep -A1 '^one pass:' out | grep -q ' and 0 moves '
grep -q '^in all: .* and 512 moves ' out
grep -q '^every page read back' out

[ "$(wc -c < store/fast.pages)" -eq $((4096 * 4096)) ]
"$PROGRAM" check store

# Half of those groups go back, as the archive doubles.
"$PROGRAM" resize store --pages 131072 --fast-pages 2048 > out
[ "$(grep -c 'out to the slow file$' out)" -eq 256 ]
[ "$(wc -c < store/fast.pages)" -eq $((2048 * 4096)) ]
"$PROGRAM" check store

# They all come back when there's room again.
"$PROGRAM" resize store --fast-pages 4096
"$PROGRAM" fill store > out
[ "$(grep -c 'into a free slot' out)" -eq 256 ]
[ "$(tail -n 1 out)" = "the fast file holds 4096 of at most 4096 pages" ]
"$PROGRAM" check store
