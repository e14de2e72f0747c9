# Notes

## Open questions about the spec
None.

## Rules that must always hold
1. A motion that I'm shown stretches no bar, to first order, and respects every support.
2. No motion is missed, so a frame that's called rigid really is.
3. Joints that are exactly in line are never confused with joints that are nearly in line.
4. Each suggested bar removes one independent motion.
5. A bar is listed as critical if losing it would loosen the frame, and as redundant if not.
6. The joints of a rigid cluster move as one body, and no other joint moves with them. For the
   joints that are held still, that means that no other joint is still.
7. The bars that are said to be able to go together can, without loosening the frame.
8. The picture says the same as the report, as it's seen on screen. Where bars are colored by role
   or force, no support or joint's dot hides one.
9. `--svg` never changes a file that holds anything but a picture.
10. A frame gets the same report, exit code and message whether its lines end with LF, CR LF or CR.
11. Loads are called carried just when they can be balanced.
12. Before rounding, each force shown is the same in every exact balance, and nothing that's the
    same in all of them is "indeterminate" or `?`.
13. Loads change nothing in the other sections or panels, and a frame without them gets no section
    or panel about them.
14. `--trim` ranks bars by their exact lengths, never by the rounded ones.
15. `--trim` changes nothing but the end of the redundant bars' section: no other part of the
    report, nor the picture or the exit code. A run without it does none of its work.
16. The redundant bars' section ends with a warning just when the frame wobbles and has such a bar,
    with or without `--trim`.
17. No name in the picture lies on another, by README.md's estimate of their size.

## Other rules
- A frame with no supports is judged by its shape, and is rigid if that can't change. A frame with
  any support is rigid only if it can't move at all.
- No bar is suggested for a motion that no bar can remove, and the report says why. That happens
  when the supports let the whole frame move, and when all the joints are on one line.
- Supports count toward clusters: a cluster is a set of joints that moves as one body in every
  motion that the bars and supports allow.
- "Held still" is only the joints that can't move. A bar that swings about the only still joint is
  in a cluster of its own, which shares that joint.
- A joint's name is one word, with no hyphen, comma, `#` or control character. Case matters.
- Two joints may be at the same place, but no bar may join them. A joint has at most one support.
- A bar may be given twice, and both are then redundant. Bars that cross, or pass over a joint,
  aren't joined there, and a suggested bar may cross others.
- A motion is scaled so that its largest x or y has size 1, and the first that isn't 0 is positive.
- A text arrow is level or upright only if the velocity is exactly so.
- Where the whole frame can move too, a change of shape is shown with the largest cluster held as
  still as the supports allow.
- Each suggestion is the shortest bar that would remove a motion. Ties go by the joints' order.
- `--trim` goes through the bars from the longest down, with ties in the input's order, and takes
  each one that can go along with those already taken. Names are padded to the widest in its list.
- A moving cluster with no bar isn't listed. The joints that are held still need no bar.
- In the picture, arrows are to scale, except that none is shorter than its head. Names are left
  out when the bars are too short to leave room for them. A name goes on a side of its joint where
  it fits on the page, even if that's over a bar.
- Names keep 4 pixels apart from side to side. One whose best side is taken by an earlier name moves
  to another only if its middle is then nearest its own joint. Otherwise it's left out of every
  panel.
- In a motion's panel, a name keeps clear of its own joint's arrow, even if that puts it over a bar.
  Fitting on the page comes first. It leaves its usual side only for that arrow or for an earlier
  name that has moved, and may still lie on another joint's arrow. It's left out of that panel if
  its arrow and the earlier names take every side that fits.
- In the picture, critical bars are red, redundant ones blue, and suggested ones dashed green.
  Clusters that share a joint differ in color, unless the neighbors have used up all six. A joint
  with no bar in its cluster has a ring of the cluster's color.
- In the picture, where bars run along each other, the thicker ones are underneath. Among clusters
  the longer ones are too, so a long bar can still be covered by shorter ones that line up on it.
- A bar gets a spot if no stretch of about twice a bar's usual width shows, clear of every joint's
  dot and of the gaps between its dashes. Spots are all one size. Where they overlap, a critical
  bar's is on top, then a suggested one's, and among forces the larger one's.
- A name such as /dev/stdout counts as a link. So `--svg /dev/stdout >> log` is refused if log
  already holds other text.
- `--svg` exits with 2 for a file that isn't a picture, even if that file is read-only too.
- Any `load` line brings the section and the panel on loads, even if the loads add up to 0.
- A "Largest" line compares exact forces, and takes the first bar on a tie. It's left out if no bar
  shows that kind.
- The loads' panel comes last. Its title is the section's first line, and then the numbers of any
  motions that the loads drive, in lines of up to 80 characters.
- Whether or not the loads are carried, a key below the frame says that the arrows are loads. They
  show only direction, so they're all one length, except that one at a support is long enough to
  show past it. Names keep clear of them as in a motion. A total load of 0 has no arrow.
- If the loads are carried, bars in tension are blue, those in compression orange, those with no
  force thin and gray, and indeterminate ones dashed purple. A known force's width grows in step
  with it, up to the largest of either kind, so two forces that differ by little beside that one may
  look alike. If the loads aren't carried, the bars are plain.
