#!/bin/sh
# Runs the built program, $PROGRAM, with --trim on cross-braced trusses of 2,000 joints.
set -eu
. "$(dirname "$0")/helpers.sh"

# Prints the truss, with no supports. Each joint is up to $1 off its place, and the top chord bows
# upward if $2 is 1.
truss() {
  awk -v play="$1" -v bow="$2" '
    function offset() { seed = (seed * 75 + 74) % 65537; return seed % (play + 1) }
    BEGIN {
      for (i = 0; i < 1000; i++) {
        print "joint L" i, i * 4000 + offset(), offset()
        print "joint U" i, i * 4000 + offset(), 3000 + bow * i * (999 - i) + offset()
        print "bar L" i " U" i
        if (i == 0) continue
        print "bar L" (i - 1) " L" i "\nbar U" (i - 1) " U" i
        print "bar L" (i - 1) " U" i "\nbar U" (i - 1) " L" i
      }
    }'
}

# Expects $2 bars to be taken out of the frame on standard input, longest first and within 30
# seconds of processor time. What's left must be rigid, with no bar to spare.
trims_soon() {
  cat > braced
  run_soon "$1" 30 0 --trim braced
  sed "1,/^At most $2 can go together. To save the most length, take out:\$/d" out > taken
  [ "$(wc -l < taken)" -eq "$2" ] || { echo "$1: expected $2 bars to go"; exit 1; }
  LC_ALL=C sort -c -s -k2,2nr taken
  awk 'NR == FNR { gone[$1]; next } !(($2 "-" $3) in gone)' taken braced > lean
  "$PROGRAM" lean > out || { echo "$1: what's left isn't rigid"; exit 1; }
  grep -qx 'Redundant bars: none' out || { echo "$1: more bars could go"; exit 1; }
}

# The diagonals are all as long, so the first of each panel's goes.
{ truss 0 0; echo 'pin L0'; echo 'roller L999 1 0'; } | trims_soon 'a regular truss' 999
awk 'BEGIN { for (i = 0; i < 999; i++) printf "  %-9s 5000.000\n", "L" i "-U" (i + 1) }' |
  cmp - taken

# A second pin adds a self-stress that runs the whole length of the truss.
{ truss 600 0; echo 'pin L0'; echo 'pin L999'; } | trims_soon 'an uneven truss on two pins' 1000

# Under a curved chord, the order of the bars' lengths runs along the truss.
{ truss 0 1; echo 'pin L0'; echo 'pin L999'; } | trims_soon 'a bowstring truss' 1000

# Prints an uneven truss that's six panels deep, with a pin under every $1th post.
viaduct() {
  lattice 285 7 2 600
  awk -v span="$1" 'BEGIN { for (i = 0; i < 285; i += span) print "pin n" i "_0" }'
}

# Each pier adds self-stresses that run through whole spans, in very long fractions.
viaduct 25 | trims_soon 'a viaduct' 3140
[ "$(cksum < taken)" = '2001611667 78500' ] || { echo 'a viaduct: the list has changed'; exit 1; }

# Nor does it matter how far apart the piers are, or that the very shortest bar is among the spares.
{ viaduct 40; printf 'joint Q -500 0\npin Q\nbar Q n0_0\n'; } | trims_soon 'longer spans' 3133
[ "$(tail -1 taken | tr -s ' ' | cut -d' ' -f2)" = Q-n0_0 ]
