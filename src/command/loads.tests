// Tests the command on frames with loads.
import server/scenarios { CommandResult, run_command, write_file }
import ../main { bare_triangle, check_report, refused, triangle, triangle_report, with_tool }

test "a load with a number missing is refused" with scenarios {
  with_tool(() => {
    expect run_command("", input: triangle.replace("roller B 1 0", "load C -10"))
      == refused("line 8: expected 'load JOINT FX FY'")
  })
}

// Loads that are carried

test "a loaded triangle gets its forces" with scenarios {
  forces = """
    Loads are carried.
    Bar forces:
      A-B tension 3.333
      B-C compression 6.009
      C-A compression 6.009
    Largest known tension: 3.333 in A-B
    Largest known compression: 6.009 in B-C
    Support forces:
      A (0, 5.000)
      B (0, 5.000)\n
    """
  check_report("{triangle}\nload C 0 -10", "{triangle_report}\n{forces}", exit_code: 0)
}

test "a bridge's loads add up, and may come first or be on a support" with scenarios {
  frame = """
    load C 0 -60\njoint A 0 0\njoint B 4 0\njoint C 8 0\njoint D 12 0\njoint E 16 0
    joint F 4 3\njoint G 8 3\njoint H 12 3
    bar A B\nbar B C\nbar C D\nbar D E\nbar A F\nbar F G\nbar G H\nbar H E\nbar B F
    bar C G\nbar D H\nbar F C\nbar C H\nroller E 1 0\npin A
    load B 0 -100\nload C 0 -40 # a second load on C\nload D 0 -100\nload A 7 -50
    """
  report = """
    Rigid: no joint can move.
    8 joints, 13 bars, 2 supports

    Rigid clusters:
      held still: A, B, C, D, E, F, G, H

    Critical bars (losing any one would loosen the frame):
      A-B, B-C, C-D, D-E, A-F, F-G, G-H, H-E, B-F, C-G, D-H, F-C, C-H

    Redundant bars: none

    Loads are carried.
    Bar forces:
      A-B tension 200.000
      B-C tension 200.000
      C-D tension 200.000
      D-E tension 200.000
      A-F compression 250.000
      F-G compression 266.667
      G-H compression 266.667
      H-E compression 250.000
      B-F tension 100.000
      C-G no force
      D-H tension 100.000
      F-C tension 83.333
      C-H tension 83.333
    Largest known tension: 200.000 in A-B
    Largest known compression: 266.667 in F-G
    Support forces:
      A (-7.000, 200.000)
      E (0, 150.000)\n
    """
  with_tool(() => {
    write_file("bridge.frame", frame)
    expect run_command("bridge.frame --svg bridge.svg")
      == CommandResult { exit_code: 0, stdout: report }
  })
}

test "what balance doesn't fix is never guessed" with scenarios {
  frame = """
    joint A 0 0\njoint B 4 0\njoint C 4 3\njoint D 0 3\njoint Tip 8 3
    bar A B\nbar B C\nbar C D\nbar D A\nbar A C\nbar B D\nbar C Tip\nbar B Tip\npin A
    pin B\nload Tip 0 -30
    """
  report = """
    Rigid: no joint can move.
    5 joints, 8 bars, 2 supports

    Rigid clusters:
      held still: A, B, C, D, Tip

    Critical bars (losing any one would loosen the frame):
      C-Tip, B-Tip

    Redundant bars (losing any one would not):
      A-B, B-C, C-D, D-A, A-C, B-D
    At most 2 can go together, such as:
      A-B, B-D

    Loads are carried.
    Bar forces:
      A-B   indeterminate
      B-C   indeterminate
      C-D   indeterminate
      D-A   indeterminate
      A-C   indeterminate
      B-D   indeterminate
      C-Tip tension 40.000
      B-Tip compression 50.000
    Largest known tension: 40.000 in C-Tip
    Largest known compression: 50.000 in B-Tip
    Support forces:
      A (?, -30.000)
      B (?, 60.000)\n
    """
  check_report(frame, report, exit_code: 0)
}

test "a frame that wobbles may carry its loads, and still exits with 1" with scenarios {
  frame = bare_triangle + "joint D 2 -5\nbar C D\npin A\nroller B 2 1\nload D 0 -12"
  report = """
    Wobbles: it has 1 independent motion.
    4 joints, 4 bars, 2 supports

    Motion 1 changes its shape:
      D → (1, 0)

    Suggested bars (each removes one motion):
      bar A D

    Rigid clusters:
      held still: A, B, C
      bars on their own: C-D

    Critical bars (losing any one would loosen the frame):
      A-B, B-C, C-A, C-D

    Redundant bars: none

    Loads are carried, but the least change in them may move the frame.
    Bar forces:
      A-B tension 1.000
      B-C compression 7.211
      C-A compression 7.211
      C-D tension 12.000
    Largest known tension: 12.000 in C-D
    Largest known compression: 7.211 in B-C
    Support forces:
      A (3.000, 6.000)
      B (-3.000, 6.000)\n
    """
  check_report(frame, report, exit_code: 1)
}

test "a nearly straight rafter has huge forces, and a tiny force keeps its sign" with scenarios {
  frame = """
    joint A 0 0\njoint M 2333 933\njoint T 7000 2800
    bar A M\nbar M T\npin A\npin T\nload M 0 -1
    joint P 0 -1\njoint Q 2000 -2\nbar P Q\npin P\nroller Q 1 0
    load Q 1 0\njoint R 0 -3\njoint S 4000 -4
    bar R S\npin R\nroller S 1 0\nload S 1 0
    """
  report = """
    Rigid: no joint can move.
    7 joints, 4 bars, 6 supports

    Rigid clusters:
      held still: A, M, T, P, Q, R, S

    Critical bars (losing any one would loosen the frame):
      A-M, M-T, P-Q, R-S

    Redundant bars: none

    Loads are carried.
    Bar forces:
      A-M tension 8376.077
      M-T tension 8376.448
      P-Q tension 1.000
      R-S tension 1.000
    Largest known tension: 8376.448 in M-T
    Support forces:
      A (-7777.222, -3110.222)
      T (7777.222, 3111.222)
      P (-1.000, 0.001)
      Q (0, -0.001)
      R (-1.000, 0.000)
      S (0, -0.000)\n
    """
  check_report(frame, report, exit_code: 0)
}

test "a frame with no supports carries loads that balance" with scenarios {
  frame = """
    joint A 0 0\njoint B 8 0\njoint C 4 3\nbar A B\nbar B C\nbar C A\nload C 0 -12\nload A 0 6
    load B 0 6
    """
  report = """
    Rigid: it keeps its shape, though it has no supports to keep it in place.
    3 joints, 3 bars, 0 supports

    Rigid clusters:
      moving as one: A, B, C

    Critical bars (losing any one would loosen the frame):
      A-B, B-C, C-A

    Redundant bars: none

    Loads are carried.
    Bar forces:
      A-B tension 8.000
      B-C compression 10.000
      C-A compression 10.000
    Largest known tension: 8.000 in A-B
    Largest known compression: 10.000 in B-C
    Support forces: none\n
    """
  check_report(frame, report, exit_code: 0)
}

test "loads that cancel on a lone joint still get their section" with scenarios {
  frame = """
    joint A 0 0\nload A 3 -4\nload A -3 4
    """
  report = """
    Rigid: it keeps its shape, though it has no supports to keep it in place.
    1 joint, 0 bars, 0 supports

    Rigid clusters: none

    Critical bars: none

    Redundant bars: none

    Loads are carried.
    Bar forces: none
    Support forces: none\n
    """
  check_report(frame, report, exit_code: 0, args: "-")
}

// Loads that aren't

test "loads that aren't carried are told by the motions that they drive" with scenarios {
  frame = """
    joint A 0 0\njoint B 4 0\njoint C 8 0\njoint D 12 0\njoint E 16 0
    bar A B\nbar B C\nbar C D\nbar D E\npin A\npin E
    load B 0 -1\nload C 9 0\nload D 0 -1
    """
  report = """
    Wobbles: it has 3 independent motions.
    5 joints, 4 bars, 2 supports

    Motion 1 changes its shape:
      C ↑ (0, 1)

    Motion 2 changes its shape:
      D ↑ (0, 1)

    Motion 3 changes its shape:
      B ↑ (0, 1)

    No bar can remove 3 motions, as all the joints are on one line.

    Rigid clusters:
      held still: A, E
      bars on their own: A-B, B-C, C-D, D-E

    Critical bars: none

    Redundant bars (losing any one would not):
      A-B, B-C, C-D, D-E
    Only one of them can go.
    The frame wobbles, so losing any of these may still let it move further.

    Loads aren't carried. They drive these motions:
      2, 3\n
    """
  check_report(frame, report, exit_code: 1)
}

test "a load may drive the whole frame's motion, and leave its change of shape alone"
    with scenarios {
  frame = """
    joint A 0 0\njoint B 4 0\njoint C 4 3\njoint D 8 3\nbar A B\nbar B C\nbar C A\nbar C D
    pin A\nload B 0 -10
    """
  report = """
    Wobbles: it has 2 independent motions.
    4 joints, 4 bars, 1 support

    Motion 1 changes its shape:
      D ↑ (0, 1)

    Motion 2 moves the whole frame:
      B ↑ (0, 1/2)
      C ↖ (-3/8, 1/2)
      D ↖ (-3/8, 1)

    Suggested bars (each removes one motion):
      bar B D
    Only more support can remove 1 motion of the whole frame.

    Rigid clusters:
      held still: A
      moving as one: A, B, C
      bars on their own: C-D

    Critical bars (losing any one would loosen the frame):
      A-B, B-C, C-A, C-D

    Redundant bars: none

    Loads aren't carried. They drive these motions:
      2\n
    """
  check_report(frame, report, exit_code: 1)
}

test "a rigid frame exits with 1 if its loads would turn it" with scenarios {
  frame = bare_triangle + "load A 0 5\nload B 0 -5"
  report = """
    Rigid: it keeps its shape, though it has no supports to keep it in place.
    3 joints, 3 bars, 0 supports

    Rigid clusters:
      moving as one: A, B, C

    Critical bars (losing any one would loosen the frame):
      A-B, B-C, C-A

    Redundant bars: none

    Loads aren't carried: they don't balance, and there are no supports.\n
    """
  check_report(frame, report, exit_code: 1)
}
