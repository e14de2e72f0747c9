# Notes

## Rules that must always hold
1. A motion that I'm shown stretches no bar, to first order, and respects every support.
2. No motion is missed, so a frame that's called rigid really is.
3. What's decided is decided exactly. Joints that are in line are never confused with joints that
   nearly are, and lengths and forces are compared before they're rounded.
4. Each suggested bar removes one independent motion.
5. A bar is listed as critical if losing it would loosen the frame, and as redundant if not. The
   bars that are said to be able to go together can, without loosening it.
6. The redundant bars' section ends with a warning just when the frame wobbles and has such a bar.
7. The joints of a rigid cluster move as one body, and no other joint moves with them. For the
   joints that are held still, that means that no other joint is still.
8. Loads are called carried just when they can be balanced.
9. Before rounding, each force shown is the same in every exact balance, and nothing that's the
   same in all of them is "indeterminate" or `?`.
10. In the report and the picture, loads only add their own section and panel, and `--trim` only
    changes the end of the redundant bars' section. `--trim` never changes the exit code.
11. The picture says the same as the report, as it's seen on screen. Where bars are colored by role
    or force, no support or joint's dot hides one. No name lies on another, by README.md's estimate
    of their size.
12. `--svg` never changes a file that holds anything but a picture.
13. A frame gets the same report, exit code and message whether its lines end with LF, CR LF or CR.

## Other rules

### The input
- A joint's name is one word, with no hyphen, comma, `#` or control character. Case matters.
- Two joints may be at the same place, but no bar may join them. A joint has at most one support.
- A bar may be given twice, and both are then redundant. Bars that cross, or pass over a joint,
  aren't joined there.
- Any `load` line brings the section and the panel on loads, even if the loads add up to 0.

### The report
- A motion is scaled so that its largest x or y has size 1, and the first that isn't 0 is positive.
  Its text arrows are level or upright only if the velocity is exactly so.
- Where the whole frame can move too, a change of shape is shown with the largest cluster held as
  still as the supports allow.
- Each suggestion is the shortest bar that would remove a motion, even if it crosses others. Ties go
  by the joints' order. Where no bar can remove a motion, the report says why: the supports let the
  whole frame move, or all the joints are on one line.
- Supports count toward clusters. "Held still" is only the joints that can't move, and they need no
  bar. A bar that swings about the only still joint is in a cluster of its own, which shares that
  joint.
- The names in `--trim`'s list are padded to the widest of them.
- A "Largest" line takes the first bar on a tie, and is left out if no bar shows that kind.

### The picture
- Critical bars are red, redundant ones blue, and suggested ones dashed green.
- Clusters that share a joint differ in color, unless the neighbors have used up all six. A joint
  with no bar in its cluster has a ring of the cluster's color.
- If the loads are carried, bars in tension are blue, those in compression orange, those with no
  force thin and gray, and indeterminate ones dashed purple. A known force's width grows in step
  with it, up to the largest of either kind, so two forces that differ by little beside that one may
  look alike. If the loads aren't carried, the bars are plain.
- Where bars run along each other, the thicker ones are underneath. Among clusters the longer ones
  are too, so a long bar can still be covered by shorter ones that line up on it.
- A bar gets a spot if no stretch of about twice a bar's usual width shows, clear of every joint's
  dot and of the gaps between its dashes. Spots are all one size. Where they overlap, a critical
  bar's is on top, then a suggested one's, and among forces the larger one's.
- A motion's arrows are to scale, except that none is shorter than its head. The loads' arrows show
  only direction, so they're all one length, except that one at a support is long enough to show
  past it. A total load of 0 has no arrow.
- The loads' panel comes last, with its key below the frame. Its title is the section's first line
  and any motions' numbers, in lines of up to 80 characters.
- There are no names if the bars are too short to leave room for them. Otherwise a name goes on a
  side of its joint where it fits on the page, which comes first. It then keeps clear of its own
  joint's arrow, and 4 pixels from side to side from earlier names, even if that puts it over a bar
  or another joint's arrow. If an earlier name has its best side, it takes another only where its
  middle is nearest its own joint, or else is left out of every panel. In a panel with arrows, it
  leaves that usual side only for its own arrow or for an earlier name that has moved, and is left
  out of that panel if those take every side that fits.

### Saving the picture
- A name such as /dev/stdout counts as a link. So `--svg /dev/stdout >> log` is refused if log
  already holds other text.
- `--svg` exits with 2 for a file that isn't a picture, even if that file is read-only too.
