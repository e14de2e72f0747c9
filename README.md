# Will the Frame Wobble

`wobble` decides whether a flat frame of pinned bars resists small movements. It shows the loose
motions, the rigid clusters and the critical and redundant bars, and suggests bars to add. Given
loads, it finds the forces in the bars and supports. Its arithmetic is exact, so joints that are in
line are never confused with joints that nearly are.

    stet build -o tmp/wobble
    tmp/wobble examples/bridge.frame
    tmp/wobble examples/bridge.frame --svg tmp/bridge.svg
    tmp/wobble examples/bridge.frame --trim

With no file, it reads standard input. `--svg` also draws the bars, the clusters, each motion's
arrows, and any loads and forces. It exits with 0 if the frame is rigid and carries any loads, 1 if
it wobbles or its loads aren't carried, 2 for bad input and 3 if it can't write. If the report's
reader goes away, as with `| head`, it may end quietly with 141.

`--svg` replaces an existing ordinary file only if it's empty or begins with `<svg`, as every
picture that wobble draws does. **So it also replaces a hand-made drawing that begins with `<svg`.**
Any other file is left as it was, whatever its name, and the run prints no report and exits with 2.
A link is judged by the file that it leads to. A file that can't be read to tell is left alone, with
exit code 3. New files, pipes and devices such as /dev/null are simply written. A mistake in the
frame is reported first.

## Describing a frame
Write one statement on each line, in any order. `#` starts a comment. Numbers are whole and of any
size, and y points up. A line ends with LF, CR LF or a lone CR, in any mix, and with nothing else.
CR LF is one ending, and the line numbers in messages count that way.

| Statement | Meaning |
|-|-|
| `joint A 0 0` | A joint named A, at x = 0 and y = 0 |
| `bar A B` | A bar between two joints |
| `pin A` | A support that holds A still |
| `roller B 1 0` | A support that only lets B slide in this direction, here along level ground |
| `load B 0 -10` | A push on B, with this x and y, here straight down. Loads on one joint add up |

## Reading the report
examples/bridge.frame has enough bars, but one is in the wrong panel:

```text
Wobbles: it has 1 independent motion.
8 joints, 13 bars, 2 supports

Motion 1 changes its shape:
  B ↑ (0, 1/2)
  C ↑ (0, 1)
  D ↓ (0, -1/2)
  F ↖ (-3/8, 1/2)
  G ↖ (-3/8, 1)
  H ↙ (-3/8, -1/2)

Suggested bars (each removes one motion):
  bar C H

Rigid clusters:
  held still: A, E
  moving as one: A, B, C, F, G
  moving as one: D, E, H
  bars on their own: C-D, G-H

Critical bars (losing any one would loosen the frame):
  A-B, C-D, D-E, A-F, G-H, H-E, D-H

Redundant bars (losing any one would not):
  B-C, F-G, B-F, C-G, F-C, B-G
Only one of them can go.
The frame wobbles, so losing any of these may still let it move further.
```

A motion lists the velocity of each joint that moves, as exact fractions. Every possible motion is
a mix of those shown. They're first-order motions: a frame such as examples/aligned.frame may only
give a little before it binds. "Rigid" is about geometry alone, and says nothing of strength. A
frame that's very nearly aligned is rigid here, and may be very soft when it's built.

The last line is there whenever a frame wobbles and has a redundant bar. Such a bar may be all that
makes the frame bind: cut a straight tie between two pins, and what only gave a little swings
freely.

**Suggestions, like `--trim`, go by length alone,** so the changed frame may have very large forces.
Run it again with its loads.

A moving cluster with no bar isn't listed. Joints can move as one body with no bar between any two
of them, as when three rollers are driven in step through another joint.

A few hundred joints usually take under a second, and an irregular truss of 5,000 takes about 20.
A frame that's both loose and irregular can take much longer, because its exact fractions grow: an
uneven grid of 400 joints with no diagonals takes about 10 seconds, and its report is 37 MB.

**Uneven lattices, meshes and huge coordinates are slow even without `--trim`.** An uneven lattice
of 2,000 joints, with diagonals across five panels, hadn't finished in two minutes.

## Taking out the longest bars
With `--trim`, the redundant bars' section gives the ones to take out, and their lengths. For
examples/bridge.frame, it ends:

```text
Only one of them can go. To save the most length, take out:
  F-C 5.000
The frame wobbles, so losing any of these may still let it move further.
```

If more can go, it begins "At most N can go together", and lists N bars, longest first. They're
ranked by their exact lengths, and of two that are equal, the earlier in the input is preferred.
Lengths are in the coordinates' unit, and are rounded as forces are. Nothing else changes in the
report, the picture or the exit code. The choice looks at length alone: what's left has no more
motions, but may have very large forces. The forces shown are still those of the whole frame, so run
what's left again with its loads.

On a cross-braced truss of 2,000 joints and up to six panels deep, the run takes seconds at most:
a second or two if it's regular, and up to about 8 if it isn't. An uneven viaduct of 1,995 joints,
six panels deep and with a pin under every 25th post, takes about 6, against 4 without `--trim`.

**"Seconds at most" doesn't cover uneven grids over six panels deep,** because their exact fractions
grow: about 2 seconds for 20 by 20 joints, 10 for 200 by 10, and over 400 for 45 by 45. A regular
grid of 45 by 45 takes about 3.

## Loads and forces
A frame with a `load` line gets one more section, last. examples/loaded.frame is the same bridge
with its diagonal mended, and `load B 0 -100` and the same on C and D:

```text
Loads are carried.
Bar forces:
  A-B tension 200.000
  B-C tension 200.000
  C-D tension 200.000
  D-E tension 200.000
  A-F compression 250.000
  F-G compression 266.667
  G-H compression 266.667
  H-E compression 250.000
  B-F tension 100.000
  C-G no force
  D-H tension 100.000
  F-C tension 83.333
  C-H tension 83.333
Largest known tension: 200.000 in A-B
Largest known compression: 266.667 in F-G
Support forces:
  A (0, 150.000)
  E (0, 150.000)
```

**Buckling isn't judged,** nor is strength. A slender bar in compression may fail long before one in
tension would. **An indeterminate bar may carry the largest force,** since the "Largest" lines only
compare those that are known.

- Loads are *carried* if forces in the bars and supports can balance every joint exactly. A roller
  pushes or pulls only square to its track. A frame that wobbles may carry its loads, but the least
  change in them may move it, and the report says so.
- A bar is "indeterminate" if balance alone doesn't fix its force, as with every redundant bar.
- Each support has the x and y of its force on the frame. A part that balance doesn't fix is `?`.
- Forces are in the loads' unit, and are rounded to three decimals, with halves away from zero. Only
  exactly zero is "no force" or `0`. A tiny force keeps its word or sign, as in `-0.000`.
- If the loads aren't carried, there are no forces. The section gives the numbers of the motions
  that they drive, which are those in which load times velocity, summed over the joints, isn't 0. If
  there are no supports and the loads would slide or turn the whole frame, it says just that.

Loads about double the time. A 2,000-joint truss that's loaded all along its deck takes under a
second if it's regular, and a few seconds if it isn't.

## Reading the picture
Where bars are colored by role or force, no support or joint's dot hides one. A bar that's too short
to show between the dots, however short, gets a round spot of its color at its middle. **Other bars,
spots and arrows may still cover a bar or its spot,** so go by the report where the picture is
crowded. The other panels have no spots, and a short bar may be hidden there.

The arrows in a motion's panel are velocities. Those in the loads' panel are loads, as its key says,
and its title numbers any motions that they drive.

No name lies on another: it's moved or left out, and where two can't both stay, the earlier in the
input does. The viewer chooses the font, so **a name is taken to be 9 pixels wide for each digit and
13 for each other letter,** or 26 for a double-width one such as 橋. It's 17 high, on a page that's
900 wide. Names may still touch in a font that's wider than that.

## How sure it is
**Proved,** for every frame, of the answer that `analyze` in src/analysis.stet returns. The proofs
are about exact numbers of any size, so they hold however nearly the joints line up.
- Each motion moves some joint, leaves every bar's length unchanged, and respects every support.
- Every possible motion is a mix of those found, and none of those is a mix of the others. So the
  number of independent motions is right. If there are no supports, sliding and turning the whole
  frame don't count.
- A motion that's said to change the frame's shape does so. The others move it as one body, and
  every way to move it as one body is a mix of them.
- A frame with a support is called rigid just when it can't move at all, and a frame with none just
  when it can't change its shape.
- Each suggested bar stops a motion that the frame still had with the earlier suggestions added.
- A bar is called critical if the frame would gain a motion without it, and redundant if not.
- The bars that are given after "At most N can go together" can all be taken out at once, and the
  frame gains no motion.
- The bars that `--trim` lists are redundant, and can all go at once too. They're ranked by exact
  length, longest first, with ties in the input's order. No bar is passed over that could have gone
  along with the listed ones that rank above it.
- The joints that are called held still are just those that can't move. Each other cluster can
  move, always moves as one body, and has every joint that always moves with it. Every bar is in a
  cluster.
- Loads that are called not carried can't be balanced. If there are no supports and the loads would
  slide or turn the whole frame, the answer says so. Otherwise it lists just the motions that they
  drive.
- If loads are carried, every bar and support gets an answer. Before rounding, each force that's
  given is the same in every exact balance. Each that's indeterminate or `?` differs between two.

It's also proved that the command only saves to a path after it has seen, at some point in the run,
that the path leads to no ordinary file, or to one that's empty or begins with `<svg`. That it looks
again just before it saves is only tested, and another program could still change the file after
that.

**Where the proofs stop.** Every motion here is a first-order one: it says how a frame can start to
move, and not how far. So if a frame already wobbles, taking out a redundant bar adds no motion, but
may let it swing freely where it only gave a little. For example, either bar of a straight, two-bar
tie between two pins is called redundant. That the report then warns of this is only tested.

The proofs about the answer begin with the frame that has been read, and end before the answer is
put into words or drawn. They don't show that a run finishes, or that it never panics. They rely on
what Stet's library claims of its big integers.

**Checked on every run:** that each bar joins two of the frame's joints, which are at different
places, and that dividing by a common factor leaves no remainder. Before loads are called carried,
the forces that were found are checked to balance every joint. The run would panic if they didn't.

**Only tested:**
- that the suggestions are the shortest, and go on until no bar would help
- that no more than N bars can go together, that no bar is in two clusters, and that a moving
  cluster with no bar is left out
- that `--trim` lists the same number of bars as are said to be able to go without it, that no other
  choice saves more length, and that it changes nothing else
- that a change of shape is shown with the largest cluster held still, where it can be
- that forces are always found for loads that can be balanced, so that their check never fails
- the rounding of forces and lengths, and which force is the largest
- that loads change nothing in the other sections or panels
- reading the input, adding up a joint's loads, and the exit codes
- that `--svg` does replace what it may, and that it looks again before it saves
- the report, which is read back and compared with a slow, plain model
- the picture, whose source is read back and compared with the report or the model
- that no name in it covers another name or its own joint's arrow
- that no support or dot hides a bar's role or force

The tests generate frames of up to 8 joints, and add a fixed set of up to 24. Their joints often
line up, exactly or very nearly, and their coordinates may be negative or too large for 64 bits.
Frames of up to about 2,500 joints are only tried in a few regular patterns whose answers are known.
