# Reviews
The bugs below have been fixed, and the owner has settled their questions. README.md says what
holds.

## 2027-01-09, at 47be26a
No wrong answer, panic or lost file was found. There's one bug, of speed.

What was tried:
- 26,000 random frames of up to 10 joints, against a separate model in exact fractions. They had
  joints in line, nearly in line and at one place, doubled bars, numbers of up to 400 digits, odd
  names and mixed line endings. The motions, suggestions, clusters, critical and redundant bars,
  `--trim` lists, forces and exit codes all agreed. Each picture was well-formed XML, but none was
  looked at as an image.
- About 100 large frames of up to 2,000 joints, most of them with and without `--trim`: arches,
  rings, cables, stayed and suspended decks, and trusses on many supports or with diagonals missing.
- Odd numbers and characters, a frame that's cut short or given twice, a report fed back in, a full
  or closed output, and `--svg` onto the input, a hard link to it and the standard streams.

### Bug: `--trim` takes a minute on an uneven truss that's six panels deep and has several piers
This is a cross-braced truss of 1,995 joints, with a pin under every 25th post:

    awk 'function o() { s = (s * 75 + 74) % 65537; return s % 601 }
      function bar(a, b, c, d) { print "bar n" a "_" b " n" c "_" d }
      BEGIN { for (i = 0; i < 285; i++) for (j = 0; j < 7; j++) {
        print "joint n" i "_" j, i * 4000 + o(), j * 3000 + o()
        if (i) bar(i - 1, j, i, j)
        if (j) bar(i, j - 1, i, j)
        if (i && j) { bar(i - 1, j - 1, i, j); bar(i, j - 1, i - 1, j) }
        if (!j && i % 25 == 0) print "pin n" i "_0"
      } }' > tmp/viaduct.frame
    tmp/main tmp/viaduct.frame --trim

**The right answer** is the list, in seconds. The ticket says that a cross-braced truss of 2,000
joints "should take seconds at most", and NOTES.md takes that to cover up to about six panels deep.

**The program** took 55 and 63 seconds in two runs, against 4 without `--trim`. With 35 in place of
25 it took 81, and with pins only at the two ends, 10. Taking out the listed bars does leave a rigid
frame with none to spare.

### For the owner to decide
README.md or NOTES.md allows each of these, but each could hurt a user.
1. **`--trim` can turn a frame that only gives a little into one that swings freely.** Take
   `joint A 0 0`, `joint B 8 0`, `joint C 5 0`, `bar A C`, `bar C B`, `pin A` and `pin B`, a straight
   tie between two pins. The report says that it wobbles, but also that losing either bar wouldn't
   loosen it, and to take out A-C. C then hangs from B alone. examples/aligned.frame is told to lose
   A-B in the same way. That's right to first order, and can't happen to a frame that's called
   rigid. Should the report warn of it when the frame wobbles?
2. **`--trim` can take out the bar that does the work.** Pin A at (0, 0), B at (8000, 0) and D at
   (4000, 5000). Join each to C at (4000, 1), and add `load C 0 -10`. It says to take out the hanger
   C-D, and shows every force as indeterminate. Without C-D, the other two each carry 20,000. Should
   the report say that the forces have to be found again?
3. **`--svg` replaces any file that begins with `<svg`,** such as a drawing made by hand, with no
   warning. Should it replace only wobble's own pictures?
4. **Many long, crossing bars are slow, even without `--trim`.** A network arch of 1,000 joints, whose
   hangers each span about 40 panels, took 41 seconds, and 124 with `--trim`. One of 600 joints took
   4 and 9. README.md's timings don't warn of that.

## 2027-01-09, at cb27550
This one looked where the last didn't, and above all at the pictures. No wrong report, panic or lost
file was found. There are two bugs in the picture.

What was tried:
- About a dozen pictures, looked at as images that librsvg rendered.
- 2,000 random frames of 10 to 120 joints. Taking out `--trim`'s bars added no motion, and then
  adding the suggested ones left a rigid frame with none to spare. Its printed forces balanced
  random loads at every joint.
- About 120 large frames of up to 10,000 joints: wheels, fans, towers, triangle meshes, lattice
  trusses and frames with every pair joined. Some were loaded, turned, shuffled or left unsupported.
  Only their times and verdicts were looked at, and none took over 42 seconds.
- Names with invisible, right-to-left and markup characters, repeated options, and `--svg` onto a
  redirected output, past a limit on file size, and by odd paths to a frame's file.

### Bug: a support or a joint can wholly hide a critical or suggested bar
This is a braced span of 24 metres, with one end hung from a pin by a link of half a metre:

    printf '%s\n' 'joint A 0 0' 'joint B 24000 0' 'joint C 24000 3000' 'joint D 0 3000' \
      'joint P 24000 3500' 'bar A B' 'bar B C' 'bar C D' 'bar D A' 'bar A C' 'bar B D' \
      'bar P C' 'pin A' 'pin P' > tmp/hung.frame
    tmp/main tmp/hung.frame --svg tmp/hung.svg

**The right answer** shows P-C in red. The report rightly lists it as the one critical bar, and
NOTES.md says that the picture says the same as the report. It only lets bars be covered by others
that run along them.

**The program** draws a frame that's all blue, as if any bar could be lost. P-C is in the file, but
lies under P's triangle, and deleting it changes no pixel. The same happens in these cases:
- Without `bar P C`, the report suggests `bar C P`, but the frame has no green in the picture.
- With `load B 0 -100`, P-C has the largest known tension, but no bar is seen to be in tension.
- With P at (24000, -250) and `bar P B` in place of `bar P C`, the two joints' dots hide the link.

### Bug, minor: names are printed over each other

    awk 'BEGIN { for (i = 0; i <= 20; i++) {
      print "joint Bottom" i, i * 4000, 0; print "joint Top" i, i * 4000, 3000
      print "bar Bottom" i " Top" i
      if (i) { print "bar Bottom" i-1 " Bottom" i; print "bar Top" i-1 " Top" i
        print "bar Bottom" i-1 " Top" i }
    } }' | tmp/main --svg tmp/names.svg

**The right answer** has names that can be read, or none. NOTES.md says that "names are left out
when the bars are too short to leave room for them".

**The program** prints all 21 names of the bottom chord, each over its neighbors, in a smear that
can't be read.

### For the owner to decide
1. **The loads' panel can pass its loads off as motions.** Add `load C 0 -10` to
   examples/bridge.frame. The last panel is titled "Loads aren't carried. They drive these motions:",
   as NOTES.md says, but it gives no numbers. What follows the colon is the load's arrow, which looks
   just like a motion's. Should the title give the motions' numbers?
2. **A suggested bar can be one that barely helps.** Pin A at (0, 0) and D at (4000, 9000), put B at
   (8000, 0) on a level roller, and join A and B to C at (4000, 1). It suggests `bar A B`, as that's
   the shortest, and the frame is then called rigid. But a load of 10 down on C puts 20,000 in each
   bar, where the slightly longer `bar C D` would carry just 10. Should the report warn of that?
3. **Three more kinds of frame of 2,000 joints are slower than README.md suggests,** with no loads
   or `--trim`. An uneven lattice truss whose diagonals each span five panels took 31 seconds, and a
   mesh of triangles on random points took 28. An uneven cross-braced truss whose panels are
   4,000,000,000 units long took 15, and about 40 with loads and `--trim`. Is that fast enough?
