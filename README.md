# Will the Frame Wobble

`wobble` is a command for people who sketch bridges and other flat frames of bars that are joined by
pins. A frame with enough bars can still move, if a bar is in the wrong place or its joints line up
badly. `wobble` decides whether a frame resists small movements. It shows how the frame can move,
which parts are rigid and which bars it can't do without, and it suggests bars to add. Given loads,
it also finds the forces in the bars and supports. Its arithmetic is exact, so joints that are in
line are never confused with joints that nearly are.

## Checking a frame
This is examples/bridge.frame:

```text
# This truss has the 13 bars that its 8 joints need, but one diagonal is in the wrong panel.
joint A 0 0
joint B 4 0
joint C 8 0
joint D 12 0
joint E 16 0
joint F 4 3
joint G 8 3
joint H 12 3

bar A B
bar B C
bar C D
bar D E
bar A F
bar F G
bar G H
bar H E
bar B F
bar C G
bar D H
bar F C
bar B G

pin A
roller E 1 0
```

Build the program, and run it on that file:

    stet build -o tmp/wobble
    tmp/wobble examples/bridge.frame

It prints this report:

```text
Wobbles: it has 1 independent motion.
8 joints, 13 bars, 2 supports

Motion 1 changes its shape:
  B ↑ (0, 1/2)
  C ↑ (0, 1)
  D ↓ (0, -1/2)
  F ↖ (-3/8, 1/2)
  G ↖ (-3/8, 1)
  H ↙ (-3/8, -1/2)

Suggested bars (each removes one motion):
  bar C H

Rigid clusters:
  held still: A, E
  moving as one: A, B, C, F, G
  moving as one: D, E, H
  bars on their own: C-D, G-H

Critical bars (losing any one would loosen the frame):
  A-B, C-D, D-E, A-F, G-H, H-E, D-H

Redundant bars (losing any one would not):
  B-C, F-G, B-F, C-G, F-C, B-G
Only one of them can go.
The frame wobbles, so losing any of these may still let it move further.
```

So the bridge wobbles, and adding the line `bar C H` would make it rigid.

With no file, or with `-`, the program reads standard input. It has two options, which are described
below. One draws a picture, and the other lists the longest bars that can be taken out:

    tmp/wobble examples/bridge.frame --svg tmp/bridge.svg
    tmp/wobble examples/bridge.frame --trim

The program exits with 0 if the frame is rigid and carries any loads, 1 if it wobbles or its loads
aren't carried, 2 for bad input and 3 if it can't write. If the report's reader goes away, as with
`| head`, it may end quietly with 141.

## Describing a frame
Write one statement on each line, in any order. `#` starts a comment. Numbers are whole and of any
size, and y points up. A line ends with LF, CR LF or a lone CR, in any mix, and with nothing else.
CR LF is one ending, and the line numbers in messages count that way.

| Statement | Meaning |
|-|-|
| `joint A 0 0` | A joint named A, at x = 0 and y = 0 |
| `bar A B` | A bar between two joints |
| `pin A` | A support that holds A still |
| `roller B 1 0` | A support that only lets B slide in this direction, here along level ground |
| `load B 0 -10` | A push on B, with this x and y, here straight down. Loads on one joint add up |

## Reading the report
A frame with any support is *rigid* if it can't move at all. A frame with none is rigid if it can't
change its shape. Any other frame *wobbles*.

- A *motion* lists the velocity of each joint that moves, as exact fractions. Every possible motion
  is a mix of those shown.
- Each *suggested bar* removes one motion, and is written so that you can paste it into the frame.
- A *rigid cluster* is a set of joints that always moves as one body. A moving cluster with no bar
  isn't listed. Three rollers that are driven in step through another joint would be one.
- A bar is *critical* if the frame would gain a motion without it, and *redundant* if it wouldn't.
  Redundant bars can't always all go, so the report says how many can go together.

The report has three limits.

**"Rigid" is about geometry alone, and says nothing of strength.** A frame that's very nearly
aligned is rigid here, and may be very soft when it's built.

**A motion says how a frame can start to move, and not how far.** It's a first-order motion, so a
frame such as examples/aligned.frame may only give a little before it binds. A redundant bar may be
all that makes it bind. For example, both bars of a straight tie between two pins are redundant, but
if you cut one, what only gave a little swings freely. So whenever a frame wobbles and has a
redundant bar, that section ends with a warning, as the bridge's does.

**Suggestions go by length alone,** so the changed frame may have very large forces. Run it again
with its loads.

## Taking out the longest bars
With `--trim`, the redundant bars' section gives the ones to take out, and their lengths. For
examples/bridge.frame, it ends:

```text
Only one of them can go. To save the most length, take out:
  F-C 5.000
The frame wobbles, so losing any of these may still let it move further.
```

If more can go, it begins "At most N can go together", and lists N bars, longest first. The program
goes from the longest bar down, and takes each one that can go along with those already taken. Bars
are ranked by their exact lengths, and of two that are equal, the earlier in the input is preferred.
Lengths are in the coordinates' unit, and are rounded as forces are. Nothing else changes in the
report, the picture or the exit code.

**`--trim` goes by length alone too.** What's left has no more motions, but may have very large
forces. The forces shown are still those of the whole frame, so run what's left again with its
loads.

## Loads and forces
A frame with a `load` line gets one more section, last. examples/loaded.frame is the same bridge
with its diagonal mended, and `load B 0 -100` and the same on C and D:

```text
Loads are carried.
Bar forces:
  A-B tension 200.000
  B-C tension 200.000
  C-D tension 200.000
  D-E tension 200.000
  A-F compression 250.000
  F-G compression 266.667
  G-H compression 266.667
  H-E compression 250.000
  B-F tension 100.000
  C-G no force
  D-H tension 100.000
  F-C tension 83.333
  C-H tension 83.333
Largest known tension: 200.000 in A-B
Largest known compression: 266.667 in F-G
Support forces:
  A (0, 150.000)
  E (0, 150.000)
```

**Buckling isn't judged,** nor is strength. A slender bar in compression may fail long before one in
tension would. **An indeterminate bar may carry the largest force,** since the "Largest" lines only
compare those that are known.

- Loads are *carried* if forces in the bars and supports can balance every joint exactly. A roller
  pushes or pulls only square to its track. A frame that wobbles may carry its loads, but the least
  change in them may move it, and the report says so.
- A bar is "indeterminate" if balance alone doesn't fix its force, as with every redundant bar.
- Each support has the x and y of its force on the frame. A part that balance doesn't fix is `?`.
- Forces are in the loads' unit, and are rounded to three decimals, with halves away from zero. Only
  exactly zero is "no force" or `0`. A tiny force keeps its word or sign, as in `-0.000`.
- If the loads aren't carried, there are no forces. The section gives the numbers of the motions
  that they drive, which are those in which load times velocity, summed over the joints, isn't 0. If
  there are no supports and the loads would slide or turn the whole frame, it says just that.

## The picture
`--svg FILE` draws a panel for the bars' roles, one for the clusters, one for each motion, and one
for any loads and forces. The arrows in a motion's panel are velocities. Those in the loads' panel
are loads, as its key says, and its title numbers any motions that they drive.

Where bars are colored by role or force, no support or joint's dot hides one. A bar that's too short
to show between the dots, however short, gets a round spot of its color at its middle. **Other bars,
spots and arrows may still cover a bar or its spot,** so go by the report where the picture is
crowded. A very crowded truss, such as one of 200 panels, is drawn as a solid band of spots. Where
bars aren't colored by role or force there are no spots, and a short bar may be hidden.

No name lies on another: it's moved or left out, and where two can't both stay, the earlier in the
input does. The viewer chooses the font, so **a name is taken to be 9 pixels wide for each digit and
13 for each other letter,** or 26 for a double-width one such as 橋. It's 17 high, on a page that's
900 wide. Names may still touch in a font that's wider than that.

### Which files it replaces
`--svg` replaces an existing ordinary file only if it's empty or begins with `<svg`, as every
picture that wobble draws does. **So it also replaces a hand-made drawing that begins with `<svg`.**
Any other file is left as it was, whatever its name, and the run prints no report and exits with 2.
A link is judged by the file that it leads to. A file that can't be read to tell is left alone, with
exit code 3. New files, pipes and devices such as /dev/null are simply written. A mistake in the
frame is reported first.

## How long it takes
A frame of a few hundred joints usually takes under a second. The time depends on the frame's shape
as well as its size, because the exact fractions grow much longer when the joints are unevenly
placed. These times are rough, and depend on the machine.

| Frame | Run | Seconds |
|-|-|-|
| An uneven truss of 5,000 joints | plain | about 20 |
| An uneven grid of 400 joints with no diagonals, whose report is 37 MB | plain | about 10 |
| A network arch of 1,000 joints, whose hangers each span about 40 panels | plain | about 40 |
| An uneven lattice of 2,000 joints, with diagonals across five panels | plain | 30 to over 120 |
| A regular truss of 2,000 joints | loads along its deck | under 1 |
| An uneven truss of 2,000 joints | loads along its deck | a few |
| A regular cross-braced truss of 2,000 joints, up to six panels deep | `--trim` | 1 or 2 |
| An uneven cross-braced truss of 2,000 joints, up to six panels deep | `--trim` | up to about 8 |
| An uneven viaduct of 1,995 joints, six panels deep, with a pin under every 25th post | plain | about 4 |
| The same viaduct | `--trim` | about 6 |
| A regular grid of 45 by 45 joints | `--trim` | about 3 |
| An uneven grid of 20 by 20 joints | `--trim` | about 2 |
| An uneven grid of 200 by 10 joints | `--trim` | about 10 |
| An uneven grid of 45 by 45 joints | `--trim` | over 400 |

Loads about double the time. A run without `--trim` does none of that option's work.

**Some frames are slow even without `--trim`.** They include frames that are both loose and uneven,
uneven lattices, meshes, and frames with many long, crossing bars or with huge coordinates.
**`--trim` can also take many minutes on an uneven grid that's over six panels deep.**

## What is proved, and what is only tested
**The following is proved** for every frame, of the answer that `analyze` in src/analysis.stet
returns. The proofs are about exact numbers of any size, so they hold however nearly the joints line
up.
- Each motion moves some joint, leaves every bar's length unchanged, and respects every support.
- Every possible motion is a mix of those found, and none of those is a mix of the others. So the
  number of independent motions is right. If there are no supports, sliding and turning the whole
  frame don't count.
- A motion that's said to change the frame's shape does so. The others move it as one body, and
  every way to move it as one body is a mix of them.
- A frame with a support is called rigid just when it can't move at all, and a frame with none just
  when it can't change its shape.
- Each suggested bar stops a motion that the frame still had with the earlier suggestions added.
- A bar is called critical if the frame would gain a motion without it, and redundant if not.
- The bars that are given after "At most N can go together" can all be taken out at once, and the
  frame gains no motion.
- The bars that `--trim` lists are redundant, and can all go at once too. They're ranked by exact
  length, longest first, with ties in the input's order. No bar is passed over that could have gone
  along with the listed ones that rank above it.
- The joints that are called held still are just those that can't move. Each other cluster can
  move, always moves as one body, and has every joint that always moves with it. Every bar is in a
  cluster.
- Loads that are called not carried can't be balanced. If there are no supports and the loads would
  slide or turn the whole frame, the answer says so. Otherwise it lists just the motions that they
  drive.
- If loads are carried, every bar and support gets an answer. Before rounding, each force that's
  given is the same in every exact balance. Each that's indeterminate or `?` differs between two.

It's also proved that the command only saves to a path after it has seen, at some point in the run,
that the path leads to no ordinary file, or to one that's empty or begins with `<svg`. That it looks
again just before it saves is only tested, and another program could still change the file after
that.

**The proofs have limits.** Every motion in them is a first-order one, as in the report. They begin
with the frame that has been read, and end before the answer is put into words or drawn. They don't
show that a run finishes, or that it never panics. They rely on what Stet's library claims of its
big integers.

**A few things are checked on every run,** which would panic if one didn't hold. Each bar joins two
of the frame's joints, which are at different places. Dividing by a common factor leaves no
remainder. Before loads are called carried, the forces that were found balance every joint.

**The following is only tested.**
- The suggestions are the shortest, and go on until no bar would help.
- No more than N bars can go together, no bar is in two clusters, and a moving cluster with no bar
  is left out.
- `--trim` lists as many bars as are said to be able to go without it, no other choice saves more
  length, and it changes nothing else.
- A change of shape is shown with the largest cluster held still, where it can be.
- Forces are always found for loads that can be balanced, so their check never fails.
- Forces and lengths are rounded rightly, and the force that's called the largest is.
- Loads change nothing in the other sections or panels.
- The input is read rightly, a joint's loads add up, and the exit codes are as given above.
- `--svg` does replace what it may, and looks again before it saves.
- The report agrees with a slow, plain model when it's read back. It warns about a wobbling frame's
  redundant bars.
- The picture agrees with the report or the model when its source is read back.
- No name in the picture covers another name or its own joint's arrow.
- No support or dot hides a bar's role or force.

The tests generate frames of up to 8 joints, and add a fixed set of up to 24. Their joints often
line up, exactly or very nearly, and their coordinates may be negative or too large for 64 bits.
Frames of up to about 2,500 joints are only tried in a few regular patterns whose answers are known.

## Where things are in src/
- main.stet is the command, and parser.stet reads the text into the types of frame.stet.
- analysis.stet works out the whole answer, and its claims are the place to start on the proofs. It
  calls on motion, clusters, bracing, redundancy and trimming, which use solver's exact equations.
- load_verdict.stet decides whether loads are carried. one_balance.stet finds one set of forces that
  balances them, and fixed_forces.stet finds those that are the same in every such set.
- report.stet words the answer. drawing.stet lays out the picture, and drawing/ fills its panels.
- balance_spec, body, mixing, splitting and proofs/ are used only by claims and proofs.
- Each module's tests are beside it, and more of the command's are in command/. model.tests is the
  slow model that they compare with.
