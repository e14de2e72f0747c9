# Reviews

## 2027-01-09, at 47be26a
No wrong answer, panic or lost file was found. There's one bug, of speed.

What was tried:
- 26,000 random frames of up to 10 joints, against a separate model in exact fractions. They had
  joints in line, nearly in line and at one place, doubled bars, numbers of up to 400 digits, odd
  names and mixed line endings. The motions, suggestions, clusters, critical and redundant bars,
  `--trim` lists, forces and exit codes all agreed. Each picture was well-formed XML, but none was
  looked at as an image.
- About 100 large frames of up to 2,000 joints, most of them with and without `--trim`: arches,
  rings, cables, stayed and suspended decks, and trusses on many supports or with diagonals missing.
- Odd numbers and characters, a frame that's cut short or given twice, a report fed back in, a full
  or closed output, and `--svg` onto the input, a hard link to it and the standard streams.

### Bug: `--trim` takes a minute on an uneven truss that's six panels deep and has several piers
This is a cross-braced truss of 1,995 joints, with a pin under every 25th post:

    awk 'function o() { s = (s * 75 + 74) % 65537; return s % 601 }
      function bar(a, b, c, d) { print "bar n" a "_" b " n" c "_" d }
      BEGIN { for (i = 0; i < 285; i++) for (j = 0; j < 7; j++) {
        print "joint n" i "_" j, i * 4000 + o(), j * 3000 + o()
        if (i) bar(i - 1, j, i, j)
        if (j) bar(i, j - 1, i, j)
        if (i && j) { bar(i - 1, j - 1, i, j); bar(i, j - 1, i - 1, j) }
        if (!j && i % 25 == 0) print "pin n" i "_0"
      } }' > tmp/viaduct.frame
    tmp/main tmp/viaduct.frame --trim

**The right answer** is the list, in seconds. The ticket says that a cross-braced truss of 2,000
joints "should take seconds at most", and NOTES.md takes that to cover up to about six panels deep.

**The program** took 55 and 63 seconds in two runs, against 4 without `--trim`. With 35 in place of
25 it took 81, and with pins only at the two ends, 10. Taking out the listed bars does leave a rigid
frame with none to spare.

### For the owner to decide
README.md or NOTES.md allows each of these, but each could hurt a user.
1. **`--trim` can turn a frame that only gives a little into one that swings freely.** Take
   `joint A 0 0`, `joint B 8 0`, `joint C 5 0`, `bar A C`, `bar C B`, `pin A` and `pin B`, a straight
   tie between two pins. The report says that it wobbles, but also that losing either bar wouldn't
   loosen it, and to take out A-C. C then hangs from B alone. examples/aligned.frame is told to lose
   A-B in the same way. That's right to first order, and can't happen to a frame that's called
   rigid. Should the report warn of it when the frame wobbles?
2. **`--trim` can take out the bar that does the work.** Pin A at (0, 0), B at (8000, 0) and D at
   (4000, 5000). Join each to C at (4000, 1), and add `load C 0 -10`. It says to take out the hanger
   C-D, and shows every force as indeterminate. Without C-D, the other two each carry 20,000. Should
   the report say that the forces have to be found again?
3. **`--svg` replaces any file that begins with `<svg`,** such as a drawing made by hand, with no
   warning. Should it replace only wobble's own pictures?
4. **Many long, crossing bars are slow, even without `--trim`.** A network arch of 1,000 joints, whose
   hangers each span about 40 panels, took 41 seconds, and 124 with `--trim`. One of 600 joints took
   4 and 9. README.md's timings don't warn of that.
