#!/bin/sh
# Runs the built program, $PROGRAM, on large frames whose answers are known.
set -eu
. "$(dirname "$0")/helpers.sh"

# Prints the lattice that $1 to $4 describe, on a pin and a roller.
span() {
  lattice "$@"
  echo 'pin n0_0'
  echo "roller n$(($1 - 1))_0 1 0"
}

expect_line() {
  grep -qxF -- "$1" out || { echo "expected '$1', but got: $(head -3 out)"; exit 1; }
}

span 1000 2 1 600 | "$PROGRAM" > out
expect_line 'Redundant bars: none'

span 500 2 2 600 | "$PROGRAM" > out
expect_line 'Critical bars: none'
expect_line 'At most 499 can go together, such as:'

span 20 20 1 600 | "$PROGRAM" > out
expect_line 'At most 324 can go together, such as:'

# A frame that's saved under the picture's name while a long run is at work is kept too.
span 1000 2 1 600 > truss
"$PROGRAM" truss --svg late > out 2>&1 &
sleep 0.5
cp truss late
wait
cmp truss late

# A square grid needs one brace fewer than it has rows and columns of panels.
span 30 30 0 0 > grid
code=0
"$PROGRAM" grid > out || code=$?
[ "$code" = 1 ]
expect_line 'Wobbles: it has 57 independent motions.'
grep '^  bar ' out >> grid
"$PROGRAM" grid > out
expect_line 'Redundant bars: none'

# Expects the frame on standard input to wobble.
wobbles_soon() { run_soon "$1" 20 1; }

side=1$(printf '%030000d' 0)
printf 'joint A 0 0\njoint B %s 0\njoint C 0 %s\nbar A B\nbar A C\n' "$side" "$side" > hinge
wobbles_soon 'a hinge with 30,000 digits' < hinge
expect_line '  bar B C'

# Prints a straight chain of $1 joints, each of which is $2 across and $3 up from the last.
chain() {
  awk -v count="$1" -v across="$2" -v up="$3" 'BEGIN {
    for (i = 0; i < count; i++) {
      print "joint n" i, i * across, i * up
      if (i > 0) print "bar n" (i - 1) " n" i
    }
  }'
}

{ chain 2500 1000 0; echo 'pin n0'; echo 'pin n2499'; } > level
wobbles_soon 'a level chain' < level
expect_line 'No bar can remove 2,498 motions, as all the joints are on one line.'

# The same goes for a row that slopes or has no supports, and for one that only far bars can brace.
chain 1800 -300 700 > sloping
wobbles_soon 'a sloping chain' < sloping
expect_line 'No bar can remove 1,798 motions, as all the joints are on one line.'

{ cat level; echo 'joint mast 1250000 1250000'; echo 'pin mast'; } > stayed
wobbles_soon 'a deck under a mast' < stayed
grep '^  bar .* mast$' out >> stayed
"$PROGRAM" stayed > out
expect_line 'Rigid: no joint can move.'

# Adds a load to each of the $1 joints along the bottom of the lattice on standard input.
load_deck() {
  cat
  awk -v width="$1" 'BEGIN { for (i = 0; i < width; i++) print "load n" i "_0 0 -10" }'
}

# Expects the frame on standard input to carry its loads.
carries_soon() {
  run_soon "$1" 20 0 --svg loaded.svg
  expect_line 'Loads are carried.'
}

# The moment at the middle is 10 * 4000 * 499 * 500 / 2, and the truss is 3000 deep.
span 1000 2 1 0 | load_deck 1000 > loaded
carries_soon 'a loaded truss' < loaded
expect_line 'Largest known tension: 1663333.333 in n498_0-n499_0'
expect_line '  n0_0   (0, 5000.000)'

span 1000 2 1 600 | load_deck 1000 > loaded
carries_soon 'an uneven loaded truss' < loaded
[ "$(grep -c indeterminate out)" = 0 ]

span 1000 2 2 600 | load_deck 1000 > loaded
carries_soon 'an uneven loaded truss with crossed diagonals' < loaded
[ "$(grep -c indeterminate out)" = 4996 ]
grep -q '^  n0_0   (0, [0-9]*\.[0-9]*)$' out
