// These tests run the real main on a simulated machine.
import file_details
import server/scenarios {
  CommandResult, main_host, read_file, read_file_bytes, run_command, start_command, write_file,
}
import ./samples { Sample }

const bare_triangle = "joint A 0 0\njoint B 4 0\njoint C 2 3\nbar A B\nbar B C\nbar C A\n"
const triangle: Text = bare_triangle + "pin A\nroller B 1 0"
const triangle_report = """
  Rigid: no joint can move.
  3 joints, 3 bars, 2 supports

  Rigid clusters:
    held still: A, B, C

  Critical bars (losing any one would loosen the frame):
    A-B, B-C, C-A

  Redundant bars: none\n
  """

fn with_tool(scene: fn()) {
  scenarios.run(main, autostart: false, files: [("triangle", triangle)], scene)
}

fn refused(message: Str) -> CommandResult {
  CommandResult { exit_code: 2, stderr: "wobble: {message}\n" }
}

// Gives the command a frame on standard input, and compares all that it prints.
fn check_report(frame: Str, report: Str, exit_code: u8, args: Str = "") {
  with_tool(() => {
    expect run_command(args, input: frame) == CommandResult { exit_code, stdout: report }
  })
}

test "reads a file or standard input" with scenarios {
  with_tool(() => {
    expected = run_command("triangle")
    expect expected.exit_code == 0 and expected.stdout.starts_with("Rigid")
    expect run_command("", input: triangle) == expected
    expect run_command("-", input: triangle) == expected
  })
}

test "a frame that wobbles exits with 1" with scenarios {
  with_tool(() => {
    outcome = run_command("", input: triangle.replace("C 2 3", "C 2 0"))
    expect outcome.exit_code == 1 and outcome.stdout.starts_with("Wobbles")
  })
}

test "a frame that keeps its shape exits with 0 if it has no supports, and 1 if it has too few"
    with scenarios {
  with_tool(() => {
    expect run_command("", input: bare_triangle + "pin A").exit_code == 1
    expect run_command("", input: bare_triangle).exit_code == 0
  })
}

const bridge: [u8] = embed "../examples/bridge.frame"
const aligned: [u8] = embed "../examples/aligned.frame"
const loaded: [u8] = embed "../examples/loaded.frame"
const readme: [u8] = embed "../README.md"

test "the examples do what they and README.md say" with scenarios {
  with_tool(() => {
    expect readme.contains("```text\n{run_command("", input: bridge).stdout}```\n")
    expect run_command("", input: concat([bridge, "bar C H"])).exit_code == 0
    (_, some(forces)) = run_command("", input: loaded).stdout.cut_text("Redundant bars: none\n\n")
      else panic("the bridge has a redundant bar")
    expect forces.starts_with("Loads are carried.") and readme.contains("```text\n{forces}```\n")
    (_, some(trim)) = run_command("--trim", input: bridge).stdout.cut_text("B-G\n")
      else panic("B-G is the last redundant bar")
    expect trim.contains("take out") and readme.contains("```text\n{trim}```\n")
    expect run_command("", input: aligned).exit_code == 1
    expect run_command("", input: aligned.replace("F 0 12", "F 1 12")).exit_code == 0
  })
}

test "bad input exits with 2" with scenarios {
  with_tool(() => {
    expect run_command("x") == refused("\"x\": no such file or folder")
    expect run_command("", input: "pin A") == refused("line 1: there's no joint named A")
    write_file("binary", [0xff])
    expect run_command("binary") == refused("the input isn't UTF-8")
  })
}

test "a lone CR ends a comment, so the statements after it count" with scenarios {
  frame = "{triangle}\n# the hanger\rjoint D 2 5\rbar C D\r"
  report = """
    Wobbles: it has 1 independent motion.
    4 joints, 4 bars, 2 supports

    Motion 1 changes its shape:
      D → (1, 0)

    Suggested bars (each removes one motion):
      bar A D

    Rigid clusters:
      held still: A, B, C
      bars on their own: C-D

    Critical bars (losing any one would loosen the frame):
      A-B, B-C, C-A, C-D

    Redundant bars: none\n
    """
  check_report(frame, report, exit_code: 1)
}

test "a file whose lines all end with CR is read" with scenarios {
  with_tool(() => {
    write_file("old.frame", "# a triangle\n{triangle}\n".replace("\n", "\r"))
    expect run_command("old.frame") == CommandResult { exit_code: 0, stdout: triangle_report }
  })
}

test "a line number counts each CR LF, CR and LF once" with scenarios {
  with_tool(() => {
    expect run_command("", input: "joint A 0 0\r\n# note\r\rjoint B 4 0\nbar A Q\r")
      == refused("line 5: there's no joint named Q")
  })
}

test "a frame gets the same answer whichever ending its lines have" (sample: Sample)
    with scenarios {
  text = "# a frame\n\n{sample.text(:tiny)}{each("", "bar J0 nowhere\n")}"
  with_tool(() => {
    expected = run_command("", input: text)
    for ending in ["\r", "\r\n"] {
      expect run_command("", input: text.replace("\n", ending)) == expected
    }
  })
}

test "--svg saves a picture, and leaves the report as it is" with scenarios {
  with_tool(() => {
    expect run_command("triangle --svg out.svg") == run_command("triangle")
    expect read_file("out.svg") is some(picture) and picture.starts_with("<svg ")
    expect run_command("triangle --svg nowhere/out.svg").exit_code == 3
  })
}

const not_a_picture = "--svg would overwrite a file that isn't a picture"

test "the picture never replaces the frame" with scenarios {
  with_tool(() => {
    expect run_command("triangle --svg ./triangle") == refused(not_a_picture)
    expect read_file("triangle") == triangle
  })
}

test "--svg keeps the first of two frames, as in `wobble --svg *.frame`" with scenarios {
  with_tool(() => {
    write_file("flat", triangle.replace("C 2 3", "C 2 0"))
    expect run_command("--svg triangle flat") == refused(not_a_picture)
    expect read_file("triangle") == triangle
    expect read_file("flat") == triangle.replace("C 2 3", "C 2 0")
  })
}

test "--svg keeps a frame that's added to on its way through a pipe" with scenarios {
  with_tool(() => {
    report = run_command("triangle")
    expect run_command("--svg triangle", input: "{triangle}\njoint D 2 5\nbar C D\n")
      == refused(not_a_picture)
    expect read_file("triangle") == triangle and run_command("triangle") == report
  })
}

test "--svg keeps a frame with a mistake in it, even if it's named like a picture" with scenarios {
  with_tool(() => {
    write_file("draft.svg", "joint A 0\nbar A\n")
    expect run_command("--svg draft.svg", input: triangle) == refused(not_a_picture)
    expect read_file("draft.svg") == "joint A 0\nbar A\n"
  })
}

test "--svg replaces an old picture" with scenarios {
  with_tool(() => {
    write_file("old.svg", "<svg xmlns=\"http://www.w3.org/2000/svg\"></svg>\n")
    expect run_command("--svg old.svg", input: triangle) == run_command("triangle --svg new.svg")
    expect read_file("old.svg") == read_file("new.svg")
  })
}

// How a file begins, and whether the picture may replace it, with nothing after that or with more.
table Opening | text: Str       | alone: Bool | with_more: Bool {
  nothing     | ""              | true        | false
  picture     | "<svg"          | true        | true
  cut_short   | "<sv"           | false       | false
  capitals    | "<SVG"          | false       | false
  indented    | " <svg"         | false       | false
  marked      | "\u{feff}<svg"  | false       | false
  declared    | "<?xml?><svg"   | false       | false
  commented   | "# <svg\n"      | false       | false
  statement   | "joint A 0 0\n" | false       | false
}

test "only an empty file or a picture is replaced, whatever its name" (rest: List<u8>)
    with scenarios {
  opening = each(Opening.all)
  name = each("old.svg", "old.frame")
  more = concat([each("\n", "x"), rest])
  with_tool(() => {
    expected = run_command("triangle --svg new.svg")
    for (contents, is_replaced) in [
      (concat([opening.text]), opening.alone),
      (concat([opening.text, more]), opening.with_more),
    ] {
      write_file(name, contents)
      outcome = run_command("triangle --svg {name}")
      if is_replaced {
        expect outcome == expected and read_file(name) == read_file("new.svg")
      } else {
        expect outcome == refused(not_a_picture) and read_file_bytes(name) == contents
      }
    }
  })
}

test "however a frame is given, its file is kept, and so is any other" (sample: Sample)
    with scenarios {
  text = sample.text(:tiny)
  source = each("frame", "copy", "-", "")
  with_tool(() => {
    write_file("frame", text)
    write_file("copy", text)
    write_file("other", "x".repeat(text.size))

    expect run_command("{source} --svg frame", input: text) == refused(not_a_picture)
    expect read_file("frame") == text

    expect run_command("{source} --svg other", input: text) == refused(not_a_picture)
    expect read_file("other") == "x".repeat(text.size)
  })
}

test "a mistake in the frame is reported before a file that isn't a picture" with scenarios {
  with_tool(() => {
    expect run_command("--svg triangle", input: "pin A")
      == refused("line 1: there's no joint named A")
    expect read_file("triangle") == triangle
  })
}

const read_only = 0x100
const write_only = 0x80

test "a read-only file that isn't a picture gives exit code 2" with scenarios {
  with_tool(() => {
    main_host().edit_disk(disk => {
      with Fs, Disk, FileInfo, FileControl = edit disk { file_details.chmod("triangle", read_only) }
    })

    expect run_command("--svg triangle", input: triangle) == refused(not_a_picture)
    expect read_file("triangle") == triangle
  })
}

test "a file that can't be read to tell is left alone, with exit code 3" with scenarios {
  contents = each("<svg/>", "joint A 0 0")
  with_tool(() => {
    write_file("sealed", contents)
    main_host().edit_disk(disk => {
      with Fs, Disk, FileInfo, FileControl = edit disk { file_details.chmod("sealed", write_only) }
    })

    expect run_command("triangle --svg sealed")
      == CommandResult { exit_code: 3, stderr: "wobble: \"sealed\": access is denied\n" }
    expect read_file("sealed") == contents
  })
}

test "a reader that goes away ends the tool with 141" with scenarios {
  with_tool(() => {
    process = start_command("triangle")
    process.close_output()
    expect process.wait_for_exit(1m) == 141
  })
}

test "loads that aren't carried are told by the motions that they drive" with scenarios {
  frame = """
    joint A 0 0\njoint B 4 0\njoint C 8 0\njoint D 12 0\njoint E 16 0
    bar A B\nbar B C\nbar C D\nbar D E\npin A\npin E
    load B 0 -1\nload C 9 0\nload D 0 -1
    """
  report = """
    Wobbles: it has 3 independent motions.
    5 joints, 4 bars, 2 supports

    Motion 1 changes its shape:
      C ↑ (0, 1)

    Motion 2 changes its shape:
      D ↑ (0, 1)

    Motion 3 changes its shape:
      B ↑ (0, 1)

    No bar can remove 3 motions, as all the joints are on one line.

    Rigid clusters:
      held still: A, E
      bars on their own: A-B, B-C, C-D, D-E

    Critical bars: none

    Redundant bars (losing any one would not):
      A-B, B-C, C-D, D-E
    Only one of them can go.
    The frame wobbles, so losing any of these may still let it move further.

    Loads aren't carried. They drive these motions:
      2, 3\n
    """
  check_report(frame, report, exit_code: 1)
}

test "a rigid frame exits with 1 if its loads would turn it" with scenarios {
  frame = bare_triangle + "load A 0 5\nload B 0 -5"
  report = """
    Rigid: it keeps its shape, though it has no supports to keep it in place.
    3 joints, 3 bars, 0 supports

    Rigid clusters:
      moving as one: A, B, C

    Critical bars (losing any one would loosen the frame):
      A-B, B-C, C-A

    Redundant bars: none

    Loads aren't carried: they don't balance, and there are no supports.\n
    """
  check_report(frame, report, exit_code: 1)
}

test "a load with a number missing is refused" with scenarios {
  with_tool(() => {
    expect run_command("", input: triangle.replace("roller B 1 0", "load C -10"))
      == refused("line 8: expected 'load JOINT FX FY'")
  })
}

test "a loaded triangle gets its forces" with scenarios {
  forces = """
    Loads are carried.
    Bar forces:
      A-B tension 3.333
      B-C compression 6.009
      C-A compression 6.009
    Largest known tension: 3.333 in A-B
    Largest known compression: 6.009 in B-C
    Support forces:
      A (0, 5.000)
      B (0, 5.000)\n
    """
  check_report("{triangle}\nload C 0 -10", "{triangle_report}\n{forces}", exit_code: 0)
}

test "a bridge's loads add up, and may come first or be on a support" with scenarios {
  frame = """
    load C 0 -60\njoint A 0 0\njoint B 4 0\njoint C 8 0\njoint D 12 0\njoint E 16 0
    joint F 4 3\njoint G 8 3\njoint H 12 3
    bar A B\nbar B C\nbar C D\nbar D E\nbar A F\nbar F G\nbar G H\nbar H E\nbar B F
    bar C G\nbar D H\nbar F C\nbar C H\nroller E 1 0\npin A
    load B 0 -100\nload C 0 -40 # a second load on C\nload D 0 -100\nload A 7 -50
    """
  report = """
    Rigid: no joint can move.
    8 joints, 13 bars, 2 supports

    Rigid clusters:
      held still: A, B, C, D, E, F, G, H

    Critical bars (losing any one would loosen the frame):
      A-B, B-C, C-D, D-E, A-F, F-G, G-H, H-E, B-F, C-G, D-H, F-C, C-H

    Redundant bars: none

    Loads are carried.
    Bar forces:
      A-B tension 200.000
      B-C tension 200.000
      C-D tension 200.000
      D-E tension 200.000
      A-F compression 250.000
      F-G compression 266.667
      G-H compression 266.667
      H-E compression 250.000
      B-F tension 100.000
      C-G no force
      D-H tension 100.000
      F-C tension 83.333
      C-H tension 83.333
    Largest known tension: 200.000 in A-B
    Largest known compression: 266.667 in F-G
    Support forces:
      A (-7.000, 200.000)
      E (0, 150.000)\n
    """
  with_tool(() => {
    write_file("bridge.frame", frame)
    expect run_command("bridge.frame --svg bridge.svg")
      == CommandResult { exit_code: 0, stdout: report }
  })
}

test "what balance doesn't fix is never guessed" with scenarios {
  frame = """
    joint A 0 0\njoint B 4 0\njoint C 4 3\njoint D 0 3\njoint Tip 8 3
    bar A B\nbar B C\nbar C D\nbar D A\nbar A C\nbar B D\nbar C Tip\nbar B Tip\npin A
    pin B\nload Tip 0 -30
    """
  report = """
    Rigid: no joint can move.
    5 joints, 8 bars, 2 supports

    Rigid clusters:
      held still: A, B, C, D, Tip

    Critical bars (losing any one would loosen the frame):
      C-Tip, B-Tip

    Redundant bars (losing any one would not):
      A-B, B-C, C-D, D-A, A-C, B-D
    At most 2 can go together, such as:
      A-B, B-D

    Loads are carried.
    Bar forces:
      A-B   indeterminate
      B-C   indeterminate
      C-D   indeterminate
      D-A   indeterminate
      A-C   indeterminate
      B-D   indeterminate
      C-Tip tension 40.000
      B-Tip compression 50.000
    Largest known tension: 40.000 in C-Tip
    Largest known compression: 50.000 in B-Tip
    Support forces:
      A (?, -30.000)
      B (?, 60.000)\n
    """
  check_report(frame, report, exit_code: 0)
}

test "a frame that wobbles may carry its loads, and still exits with 1" with scenarios {
  frame = bare_triangle + "joint D 2 -5\nbar C D\npin A\nroller B 2 1\nload D 0 -12"
  report = """
    Wobbles: it has 1 independent motion.
    4 joints, 4 bars, 2 supports

    Motion 1 changes its shape:
      D → (1, 0)

    Suggested bars (each removes one motion):
      bar A D

    Rigid clusters:
      held still: A, B, C
      bars on their own: C-D

    Critical bars (losing any one would loosen the frame):
      A-B, B-C, C-A, C-D

    Redundant bars: none

    Loads are carried, but the least change in them may move the frame.
    Bar forces:
      A-B tension 1.000
      B-C compression 7.211
      C-A compression 7.211
      C-D tension 12.000
    Largest known tension: 12.000 in C-D
    Largest known compression: 7.211 in B-C
    Support forces:
      A (3.000, 6.000)
      B (-3.000, 6.000)\n
    """
  check_report(frame, report, exit_code: 1)
}

test "a nearly straight rafter has huge forces, and a tiny force keeps its sign" with scenarios {
  frame = """
    joint A 0 0\njoint M 2333 933\njoint T 7000 2800
    bar A M\nbar M T\npin A\npin T\nload M 0 -1
    joint P 0 -1\njoint Q 2000 -2\nbar P Q\npin P\nroller Q 1 0
    load Q 1 0\njoint R 0 -3\njoint S 4000 -4
    bar R S\npin R\nroller S 1 0\nload S 1 0
    """
  report = """
    Rigid: no joint can move.
    7 joints, 4 bars, 6 supports

    Rigid clusters:
      held still: A, M, T, P, Q, R, S

    Critical bars (losing any one would loosen the frame):
      A-M, M-T, P-Q, R-S

    Redundant bars: none

    Loads are carried.
    Bar forces:
      A-M tension 8376.077
      M-T tension 8376.448
      P-Q tension 1.000
      R-S tension 1.000
    Largest known tension: 8376.448 in M-T
    Support forces:
      A (-7777.222, -3110.222)
      T (7777.222, 3111.222)
      P (-1.000, 0.001)
      Q (0, -0.001)
      R (-1.000, 0.000)
      S (0, -0.000)\n
    """
  check_report(frame, report, exit_code: 0)
}

test "--trim offers a truss's long struts in place of two diagonals" with scenarios {
  frame = """
    joint L0 0 0\njoint L1 4000 0\njoint L2 8000 0\njoint L3 12000 0\njoint L4 16000 0
    joint L5 20000 0\njoint L6 24000 0\njoint U1 4000 3000\njoint U2 8000 3000
    joint U3 12000 3000\njoint U4 16000 3000\njoint U5 20000 3000\nbar L0 L1\nbar L1 L2
    bar L2 L3\nbar L3 L4\nbar L4 L5\nbar L5 L6\nbar U1 U2\nbar U2 U3\nbar U3 U4\nbar U4 U5
    bar L0 U1\nbar U5 L6\nbar L1 U1\nbar L2 U2\nbar L3 U3\nbar L4 U4\nbar L5 U5\nbar U1 L2
    bar U2 L3\nbar L3 U4\nbar L4 U5\nbar L0 U3\nbar U3 L6\npin L0\nroller L6 1 0
    """
  start = """
    Rigid: no joint can move.
    12 joints, 23 bars, 2 supports

    Rigid clusters:
      held still: L0, L1, L2, L3, L4, L5, L6, U1, U2, U3, U4, U5

    Critical bars (losing any one would loosen the frame):
      L1-U1, L5-U5

    Redundant bars (losing any one would not):
      L0-L1, L1-L2, L2-L3, L3-L4, L4-L5, L5-L6, U1-U2, U2-U3, U3-U4, U4-U5, L0-U1,
      U5-L6, L2-U2, L3-U3, L4-U4, U1-L2, U2-L3, L3-U4, L4-U5, L0-U3, U3-L6\n
    """
  longest = """
    At most 2 can go together. To save the most length, take out:
      L0-U3 12369.317
      U3-L6 12369.317\n
    """
  with_tool(() => {
    write_file("truss.frame", frame)
    expect run_command("truss.frame --trim")
      == CommandResult { exit_code: 0, stdout: start + longest }
    expect run_command("truss.frame") == CommandResult {
      exit_code: 0,
      stdout: start + "At most 2 can go together, such as:\n  U2-L3, L3-U4\n",
    }
  })
}

test "--trim takes the earlier of two equal bars, even if the frame wobbles" with scenarios {
  frame = """
    joint A 0 0\njoint B 4 0\njoint C 4 3\njoint D 0 3\njoint E 20 0\nbar A B\nbar B C\nbar C D
    bar D A\nbar B D\nbar A C\nbar C E\npin A\nroller B 1 0
    """
  report = """
    Wobbles: it has 1 independent motion.
    5 joints, 7 bars, 2 supports

    Motion 1 changes its shape:
      E ↗ (3/16, 1)

    Suggested bars (each removes one motion):
      bar B E

    Rigid clusters:
      held still: A, B, C, D
      bars on their own: C-E

    Critical bars (losing any one would loosen the frame):
      C-E

    Redundant bars (losing any one would not):
      A-B, B-C, C-D, D-A, B-D, A-C
    Only one of them can go. To save the most length, take out:
      B-D 5.000
    The frame wobbles, so losing any of these may still let it move further.\n
    """
  check_report(frame, report, exit_code: 1, args: "--trim")
}

test "--trim lines up its lengths, and works with loads and --svg" with scenarios {
  frame = """
    joint A 0 0\njoint B 6 0\njoint Far 15 0\njoint Top 3 4\nbar A B\nbar B Far\nbar A Top
    bar B Top\nbar Far Top\npin A\npin B\npin Far\nload Top 0 -10
    """
  report = """
    Rigid: no joint can move.
    4 joints, 5 bars, 3 supports

    Rigid clusters:
      held still: A, B, Far, Top

    Critical bars: none

    Redundant bars (losing any one would not):
      A-B, B-Far, A-Top, B-Top, Far-Top
    At most 3 can go together. To save the most length, take out:
      Far-Top 12.649
      B-Far   9.000
      A-B     6.000

    Loads are carried.
    Bar forces:
      A-B     indeterminate
      B-Far   indeterminate
      A-Top   indeterminate
      B-Top   indeterminate
      Far-Top indeterminate
    Support forces:
      A   (?, ?)
      B   (?, ?)
      Far (?, ?)\n
    """
  check_report(frame, report, exit_code: 0, args: "--trim --svg out.svg")
}

test "--trim ranks by exact lengths, though they're rounded to the same" with scenarios {
  frame = """
    joint A 0 0\njoint B 100000000000000000000 0\njoint C 100000000000000000000 1\nbar A B
    bar A C\npin A\npin B\npin C
    """
  report = """
    Rigid: no joint can move.
    3 joints, 2 bars, 3 supports

    Rigid clusters:
      held still: A, B, C

    Critical bars: none

    Redundant bars (losing any one would not):
      A-B, A-C
    At most 2 can go together. To save the most length, take out:
      A-C 100000000000000000000.000
      A-B 100000000000000000000.000\n
    """
  check_report(frame, report, exit_code: 0, args: "--trim")
}

test "--trim takes the first of a bar that's given twice, with no supports" with scenarios {
  frame = """
    joint A 0 0\njoint B 2 1\njoint C 0 9\nbar B A\nbar A B\nbar B C\nbar C A
    """
  report = """
    Rigid: it keeps its shape, though it has no supports to keep it in place.
    3 joints, 4 bars, 0 supports

    Rigid clusters:
      moving as one: A, B, C

    Critical bars (losing any one would loosen the frame):
      B-C, C-A

    Redundant bars (losing any one would not):
      B-A, A-B
    Only one of them can go. To save the most length, take out:
      B-A 2.236\n
    """
  check_report(frame, report, exit_code: 0, args: "--trim")
}

test "--trim adds nothing if no bar is redundant" with scenarios {
  check_report(triangle, triangle_report, exit_code: 0, args: "--trim")
}

test "--trim leaves the picture and the exit code as they are" (sample: Sample, is_loaded: Bool)
    with scenarios {
  frame = sample.text(:tiny) + if is_loaded { "load J0 1 -2\n" } else { "" }
  with_tool(() => {
    plain = run_command("--svg plain.svg", input: frame)
    trimmed = run_command("--trim --svg trimmed.svg", input: frame)
    expect trimmed.exit_code == plain.exit_code and trimmed.stderr == ""
    expect read_file("plain.svg") is some(picture) and read_file("trimmed.svg") == picture
  })
}

test "--trim takes no value, and the help describes it" with scenarios {
  with_tool(() => {
    expect run_command("--trim triangle") == run_command("triangle")
    expect run_command("--trim=yes triangle").exit_code == 2
    expect run_command("--help").stdout.contains("--trim      list the redundant bars to take out")
  })
}

test "a straight tie's report warns that cutting it may let it move further" with scenarios {
  frame = "joint A 0 0\njoint B 8 0\njoint C 5 0\nbar A C\nbar C B\npin A\npin B\n"
  report = """
    Wobbles: it has 1 independent motion.
    3 joints, 2 bars, 2 supports

    Motion 1 changes its shape:
      C ↑ (0, 1)

    No bar can remove 1 motion, as all the joints are on one line.

    Rigid clusters:
      held still: A, B
      bars on their own: A-C, C-B

    Critical bars: none

    Redundant bars (losing any one would not):
      A-C, C-B
    Only one of them can go. To save the most length, take out:
      A-C 5.000
    The frame wobbles, so losing any of these may still let it move further.\n
    """
  check_report(frame, report, exit_code: 1, args: "--trim")
}

test "a frame that only turns as a whole gets the same warning, without --trim" with scenarios {
  frame = """
    joint A 0 0\njoint B 4 0\njoint C 4 3\njoint D 0 3\nbar A B\nbar B C\nbar C D\nbar D A\nbar A C
    bar B D\nbar B A\npin A
    """
  report = """
    Wobbles: it has 1 independent motion.
    4 joints, 7 bars, 1 support

    Motion 1 moves the whole frame:
      B ↑ (0, 1)
      C ↖ (-3/4, 1)
      D ← (-3/4, 0)

    Only more support can remove 1 motion of the whole frame.

    Rigid clusters:
      held still: A
      moving as one: A, B, C, D

    Critical bars: none

    Redundant bars (losing any one would not):
      A-B, B-C, C-D, D-A, A-C, B-D, B-A
    At most 2 can go together, such as:
      B-D, B-A
    The frame wobbles, so losing any of these may still let it move further.\n
    """
  check_report(frame, report, exit_code: 1)
}

test "a load may drive the whole frame's motion, and leave its change of shape alone"
    with scenarios {
  frame = """
    joint A 0 0\njoint B 4 0\njoint C 4 3\njoint D 8 3\nbar A B\nbar B C\nbar C A\nbar C D
    pin A\nload B 0 -10
    """
  report = """
    Wobbles: it has 2 independent motions.
    4 joints, 4 bars, 1 support

    Motion 1 changes its shape:
      D ↑ (0, 1)

    Motion 2 moves the whole frame:
      B ↑ (0, 1/2)
      C ↖ (-3/8, 1/2)
      D ↖ (-3/8, 1)

    Suggested bars (each removes one motion):
      bar B D
    Only more support can remove 1 motion of the whole frame.

    Rigid clusters:
      held still: A
      moving as one: A, B, C
      bars on their own: C-D

    Critical bars (losing any one would loosen the frame):
      A-B, B-C, C-A, C-D

    Redundant bars: none

    Loads aren't carried. They drive these motions:
      2\n
    """
  check_report(frame, report, exit_code: 1)
}

test "a frame with no supports carries loads that balance" with scenarios {
  frame = """
    joint A 0 0\njoint B 8 0\njoint C 4 3\nbar A B\nbar B C\nbar C A\nload C 0 -12\nload A 0 6
    load B 0 6
    """
  report = """
    Rigid: it keeps its shape, though it has no supports to keep it in place.
    3 joints, 3 bars, 0 supports

    Rigid clusters:
      moving as one: A, B, C

    Critical bars (losing any one would loosen the frame):
      A-B, B-C, C-A

    Redundant bars: none

    Loads are carried.
    Bar forces:
      A-B tension 8.000
      B-C compression 10.000
      C-A compression 10.000
    Largest known tension: 8.000 in A-B
    Largest known compression: 10.000 in B-C
    Support forces: none\n
    """
  check_report(frame, report, exit_code: 0)
}

test "loads that cancel on a lone joint still get their section" with scenarios {
  frame = """
    joint A 0 0\nload A 3 -4\nload A -3 4
    """
  report = """
    Rigid: it keeps its shape, though it has no supports to keep it in place.
    1 joint, 0 bars, 0 supports

    Rigid clusters: none

    Critical bars: none

    Redundant bars: none

    Loads are carried.
    Bar forces: none
    Support forces: none\n
    """
  check_report(frame, report, exit_code: 0, args: "-")
}

test "--trim pads a double-width name by the room that it takes" with scenarios {
  frame = """
    joint A 0 0\njoint 橋 1 0\njoint C 9 9\njoint D 0 9\npin A\npin 橋\nbar A 橋\nbar A D\nbar D C
    bar 橋 D\nbar 橋 C\nbar A C
    """
  report = """
    Rigid: no joint can move.
    4 joints, 6 bars, 2 supports

    Rigid clusters:
      held still: A, 橋, C, D

    Critical bars: none

    Redundant bars (losing any one would not):
      A-橋, A-D, D-C, 橋-D, 橋-C, A-C
    At most 2 can go together. To save the most length, take out:
      A-C  12.728
      A-橋 1.000\n
    """
  check_report(frame, report, exit_code: 0, args: "--trim")
}

test "long names are padded in a motion, and wrapped in the lists" with scenarios {
  frame = """
    joint west_abutment 0 0\njoint west_quarter 4 3\njoint west_haunch 4 1
    joint crown_hinge 8 4\njoint west_springing 0 2\njoint west_spandrel 8 6
    joint east_abutment 16 0\njoint east_haunch 12 1\nbar west_abutment west_haunch
    bar west_abutment west_springing\nbar west_springing west_haunch
    bar west_springing west_quarter\nbar west_haunch west_quarter\nbar west_haunch crown_hinge
    bar west_quarter crown_hinge\nbar west_quarter west_spandrel\nbar west_spandrel crown_hinge
    bar crown_hinge east_haunch\nbar east_haunch east_abutment\nbar crown_hinge east_abutment
    pin west_abutment\nroller east_abutment 1 0
    """
  report = """
    Wobbles: it has 1 independent motion.
    8 joints, 12 bars, 2 supports

    Motion 1 changes its shape:
      west_quarter   ↘ (3/8, -1/2)
      west_haunch    ↘ (1/8, -1/2)
      crown_hinge    ↘ (1/2, -1)
      west_springing → (1/4, 0)
      west_spandrel  ↘ (3/4, -1)
      east_abutment  → (1, 0)
      east_haunch    ↘ (7/8, -1/2)

    Suggested bars (each removes one motion):
      bar west_spandrel east_haunch

    Rigid clusters:
      held still: west_abutment
      moving as one: west_abutment, west_quarter, west_haunch, crown_hinge,
        west_springing, west_spandrel
      moving as one: crown_hinge, east_abutment, east_haunch

    Critical bars (losing any one would loosen the frame):
      west_abutment-west_haunch, west_abutment-west_springing,
      west_springing-west_haunch, west_springing-west_quarter,
      west_haunch-west_quarter, west_haunch-crown_hinge, west_quarter-crown_hinge,
      west_quarter-west_spandrel, west_spandrel-crown_hinge,
      crown_hinge-east_haunch, east_haunch-east_abutment,
      crown_hinge-east_abutment

    Redundant bars: none\n
    """
  check_report(frame, report, exit_code: 1)
}

test "--svg fills an empty file, for joints that are very nearly in line" with scenarios {
  frame = """
    joint A 0 0\njoint B 300000000000000000000 700000000000000000001
    joint C 600000000000000000000 1400000000000000000000\nbar A B\nbar B C\npin A\npin C
    """
  report = """
    Rigid: no joint can move.
    3 joints, 2 bars, 2 supports

    Rigid clusters:
      held still: A, B, C

    Critical bars (losing any one would loosen the frame):
      A-B, B-C

    Redundant bars: none\n
    """
  with_tool(() => {
    write_file("empty.svg", "")
    expect run_command("--svg empty.svg", input: frame)
      == CommandResult { exit_code: 0, stdout: report }
    expect read_file("empty.svg") is some(picture)
      and picture.starts_with("<svg ")
      and picture.ends_with("</svg>\n")
  })
}

test "a picture that can't be saved gives exit code 3, and no report" with scenarios {
  beam = "joint A 0 0\njoint B 4 0\nbar A B\npin A\nroller B 1 0\n"
  with_tool(() => {
    expect run_command("--svg nowhere/out.svg", input: beam) == CommandResult {
      exit_code: 3,
      stderr: "wobble: \"nowhere/out.svg\": no such file or folder\n",
    }
  })
}

test "a joint's second support is refused, and the file that --svg names is kept" with scenarios {
  beam = "joint A 0 0\njoint B 4 0\nbar A B\npin A\nroller A 1 0\n"
  with_tool(() => {
    write_file("notes.txt", "Check the bearings.\n")
    expect run_command("--svg notes.txt", input: beam)
      == refused("line 5: joint A already has a support")
    expect read_file("notes.txt") == "Check the bearings.\n"
  })
}
