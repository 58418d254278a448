#!/bin/sh
# Builds a chain of the most parts allowed on the real server, gives its top part the longest
# history that its holder can, and takes it all back at once. In another, every part starts out late,
# and a third is in working days, with the most holidays allowed. It also asks what the holders of
# all three have in hand, and for the desk once the holder of nearly every part has left.
cd "$(dirname "$0")" || exit
exec node support/largest_chain.mjs
