// Tests the command with --trim.
import server/scenarios { CommandResult, read_file, run_command, write_file }
import ../main { check_report, triangle, triangle_report, with_tool }
import ../samples { Sample }

test "--trim offers a truss's long struts in place of two diagonals" with scenarios {
  frame = """
    joint L0 0 0\njoint L1 4000 0\njoint L2 8000 0\njoint L3 12000 0\njoint L4 16000 0
    joint L5 20000 0\njoint L6 24000 0\njoint U1 4000 3000\njoint U2 8000 3000
    joint U3 12000 3000\njoint U4 16000 3000\njoint U5 20000 3000\nbar L0 L1\nbar L1 L2
    bar L2 L3\nbar L3 L4\nbar L4 L5\nbar L5 L6\nbar U1 U2\nbar U2 U3\nbar U3 U4\nbar U4 U5
    bar L0 U1\nbar U5 L6\nbar L1 U1\nbar L2 U2\nbar L3 U3\nbar L4 U4\nbar L5 U5\nbar U1 L2
    bar U2 L3\nbar L3 U4\nbar L4 U5\nbar L0 U3\nbar U3 L6\npin L0\nroller L6 1 0
    """
  start = """
    Rigid: no joint can move.
    12 joints, 23 bars, 2 supports

    Rigid clusters:
      held still: L0, L1, L2, L3, L4, L5, L6, U1, U2, U3, U4, U5

    Critical bars (losing any one would loosen the frame):
      L1-U1, L5-U5

    Redundant bars (losing any one would not):
      L0-L1, L1-L2, L2-L3, L3-L4, L4-L5, L5-L6, U1-U2, U2-U3, U3-U4, U4-U5, L0-U1,
      U5-L6, L2-U2, L3-U3, L4-U4, U1-L2, U2-L3, L3-U4, L4-U5, L0-U3, U3-L6\n
    """
  longest = """
    At most 2 can go together. To save the most length, take out:
      L0-U3 12369.317
      U3-L6 12369.317\n
    """
  with_tool(() => {
    write_file("truss.frame", frame)
    expect run_command("truss.frame --trim")
      == CommandResult { exit_code: 0, stdout: start + longest }
    expect run_command("truss.frame") == CommandResult {
      exit_code: 0,
      stdout: start + "At most 2 can go together, such as:\n  U2-L3, L3-U4\n",
    }
  })
}

test "--trim takes the earlier of two equal bars, even if the frame wobbles" with scenarios {
  frame = """
    joint A 0 0\njoint B 4 0\njoint C 4 3\njoint D 0 3\njoint E 20 0\nbar A B\nbar B C\nbar C D
    bar D A\nbar B D\nbar A C\nbar C E\npin A\nroller B 1 0
    """
  report = """
    Wobbles: it has 1 independent motion.
    5 joints, 7 bars, 2 supports

    Motion 1 changes its shape:
      E ↗ (3/16, 1)

    Suggested bars (each removes one motion):
      bar B E

    Rigid clusters:
      held still: A, B, C, D
      bars on their own: C-E

    Critical bars (losing any one would loosen the frame):
      C-E

    Redundant bars (losing any one would not):
      A-B, B-C, C-D, D-A, B-D, A-C
    Only one of them can go. To save the most length, take out:
      B-D 5.000
    The frame wobbles, so losing any of these may still let it move further.\n
    """
  check_report(frame, report, exit_code: 1, args: "--trim")
}

test "--trim lines up its lengths, and works with loads and --svg" with scenarios {
  frame = """
    joint A 0 0\njoint B 6 0\njoint Far 15 0\njoint Top 3 4\nbar A B\nbar B Far\nbar A Top
    bar B Top\nbar Far Top\npin A\npin B\npin Far\nload Top 0 -10
    """
  report = """
    Rigid: no joint can move.
    4 joints, 5 bars, 3 supports

    Rigid clusters:
      held still: A, B, Far, Top

    Critical bars: none

    Redundant bars (losing any one would not):
      A-B, B-Far, A-Top, B-Top, Far-Top
    At most 3 can go together. To save the most length, take out:
      Far-Top 12.649
      B-Far   9.000
      A-B     6.000

    Loads are carried.
    Bar forces:
      A-B     indeterminate
      B-Far   indeterminate
      A-Top   indeterminate
      B-Top   indeterminate
      Far-Top indeterminate
    Support forces:
      A   (?, ?)
      B   (?, ?)
      Far (?, ?)\n
    """
  check_report(frame, report, exit_code: 0, args: "--trim --svg out.svg")
}

test "--trim pads a double-width name by the room that it takes" with scenarios {
  frame = """
    joint A 0 0\njoint 橋 1 0\njoint C 9 9\njoint D 0 9\npin A\npin 橋\nbar A 橋\nbar A D\nbar D C
    bar 橋 D\nbar 橋 C\nbar A C
    """
  report = """
    Rigid: no joint can move.
    4 joints, 6 bars, 2 supports

    Rigid clusters:
      held still: A, 橋, C, D

    Critical bars: none

    Redundant bars (losing any one would not):
      A-橋, A-D, D-C, 橋-D, 橋-C, A-C
    At most 2 can go together. To save the most length, take out:
      A-C  12.728
      A-橋 1.000\n
    """
  check_report(frame, report, exit_code: 0, args: "--trim")
}

test "--trim ranks by exact lengths, though they're rounded to the same" with scenarios {
  frame = """
    joint A 0 0\njoint B 100000000000000000000 0\njoint C 100000000000000000000 1\nbar A B
    bar A C\npin A\npin B\npin C
    """
  report = """
    Rigid: no joint can move.
    3 joints, 2 bars, 3 supports

    Rigid clusters:
      held still: A, B, C

    Critical bars: none

    Redundant bars (losing any one would not):
      A-B, A-C
    At most 2 can go together. To save the most length, take out:
      A-C 100000000000000000000.000
      A-B 100000000000000000000.000\n
    """
  check_report(frame, report, exit_code: 0, args: "--trim")
}

test "--trim takes the first of a bar that's given twice, with no supports" with scenarios {
  frame = """
    joint A 0 0\njoint B 2 1\njoint C 0 9\nbar B A\nbar A B\nbar B C\nbar C A
    """
  report = """
    Rigid: it keeps its shape, though it has no supports to keep it in place.
    3 joints, 4 bars, 0 supports

    Rigid clusters:
      moving as one: A, B, C

    Critical bars (losing any one would loosen the frame):
      B-C, C-A

    Redundant bars (losing any one would not):
      B-A, A-B
    Only one of them can go. To save the most length, take out:
      B-A 2.236\n
    """
  check_report(frame, report, exit_code: 0, args: "--trim")
}

test "--trim adds nothing if no bar is redundant" with scenarios {
  check_report(triangle, triangle_report, exit_code: 0, args: "--trim")
}

test "a straight tie's report warns that cutting it may let it move further" with scenarios {
  frame = "joint A 0 0\njoint B 8 0\njoint C 5 0\nbar A C\nbar C B\npin A\npin B\n"
  report = """
    Wobbles: it has 1 independent motion.
    3 joints, 2 bars, 2 supports

    Motion 1 changes its shape:
      C ↑ (0, 1)

    No bar can remove 1 motion, as all the joints are on one line.

    Rigid clusters:
      held still: A, B
      bars on their own: A-C, C-B

    Critical bars: none

    Redundant bars (losing any one would not):
      A-C, C-B
    Only one of them can go. To save the most length, take out:
      A-C 5.000
    The frame wobbles, so losing any of these may still let it move further.\n
    """
  check_report(frame, report, exit_code: 1, args: "--trim")
}

test "--trim leaves the picture and the exit code as they are" (sample: Sample, is_loaded: Bool)
    with scenarios {
  frame = sample.text(:tiny) + if is_loaded { "load J0 1 -2\n" } else { "" }
  with_tool(() => {
    plain = run_command("--svg plain.svg", input: frame)
    trimmed = run_command("--trim --svg trimmed.svg", input: frame)
    expect trimmed.exit_code == plain.exit_code and trimmed.stderr == ""
    expect read_file("plain.svg") is some(picture) and read_file("trimmed.svg") == picture
  })
}

test "--trim takes no value, and the help describes it" with scenarios {
  with_tool(() => {
    expect run_command("--trim triangle") == run_command("triangle")
    expect run_command("--trim=yes triangle").exit_code == 2
    expect run_command("--help").stdout.contains("--trim      list the redundant bars to take out")
  })
}
