// These tests run the real main on a simulated machine. Those of --svg, --trim and loads are in
// command/, and share the helpers here.
import server/scenarios { CommandResult, run_command, start_command, write_file }
import ./samples { Sample }

pub const bare_triangle = "joint A 0 0\njoint B 4 0\njoint C 2 3\nbar A B\nbar B C\nbar C A\n"
pub const triangle: Text = bare_triangle + "pin A\nroller B 1 0"
pub const triangle_report = """
  Rigid: no joint can move.
  3 joints, 3 bars, 2 supports

  Rigid clusters:
    held still: A, B, C

  Critical bars (losing any one would loosen the frame):
    A-B, B-C, C-A

  Redundant bars: none\n
  """

pub fn with_tool(scene: fn()) {
  scenarios.run(main, autostart: false, files: [("triangle", triangle)], scene)
}

pub fn refused(message: Str) -> CommandResult {
  CommandResult { exit_code: 2, stderr: "wobble: {message}\n" }
}

// Gives the command a frame on standard input, and compares all that it prints.
pub fn check_report(frame: Str, report: Str, exit_code: u8, args: Str = "") {
  with_tool(() => {
    expect run_command(args, input: frame) == CommandResult { exit_code, stdout: report }
  })
}

test "reads a file or standard input" with scenarios {
  with_tool(() => {
    expected = run_command("triangle")
    expect expected.exit_code == 0 and expected.stdout.starts_with("Rigid")
    expect run_command("", input: triangle) == expected
    expect run_command("-", input: triangle) == expected
  })
}

test "a frame that wobbles exits with 1" with scenarios {
  with_tool(() => {
    outcome = run_command("", input: triangle.replace("C 2 3", "C 2 0"))
    expect outcome.exit_code == 1 and outcome.stdout.starts_with("Wobbles")
  })
}

test "a frame that keeps its shape exits with 0 if it has no supports, and 1 if it has too few"
    with scenarios {
  with_tool(() => {
    expect run_command("", input: bare_triangle + "pin A").exit_code == 1
    expect run_command("", input: bare_triangle).exit_code == 0
  })
}

const bridge: [u8] = embed "../examples/bridge.frame"
const aligned: [u8] = embed "../examples/aligned.frame"
const loaded: [u8] = embed "../examples/loaded.frame"
const readme: [u8] = embed "../README.md"

test "the examples do what they and README.md say" with scenarios {
  with_tool(() => {
    expect readme.contains(concat(["```text\n", bridge, "```\n"]))
    expect readme.contains("```text\n{run_command("", input: bridge).stdout}```\n")
    expect run_command("", input: concat([bridge, "bar C H"])).exit_code == 0
    (_, some(forces)) = run_command("", input: loaded).stdout.cut_text("Redundant bars: none\n\n")
      else panic("the bridge has a redundant bar")
    expect forces.starts_with("Loads are carried.") and readme.contains("```text\n{forces}```\n")
    (_, some(trim)) = run_command("--trim", input: bridge).stdout.cut_text("B-G\n")
      else panic("B-G is the last redundant bar")
    expect trim.contains("take out") and readme.contains("```text\n{trim}```\n")
    expect run_command("", input: aligned).exit_code == 1
    expect run_command("", input: aligned.replace("F 0 12", "F 1 12")).exit_code == 0
  })
}

test "bad input exits with 2" with scenarios {
  with_tool(() => {
    expect run_command("x") == refused("\"x\": no such file or folder")
    expect run_command("", input: "pin A") == refused("line 1: there's no joint named A")
    write_file("binary", [0xff])
    expect run_command("binary") == refused("the input isn't UTF-8")
  })
}

test "a lone CR ends a comment, so the statements after it count" with scenarios {
  frame = "{triangle}\n# the hanger\rjoint D 2 5\rbar C D\r"
  report = """
    Wobbles: it has 1 independent motion.
    4 joints, 4 bars, 2 supports

    Motion 1 changes its shape:
      D → (1, 0)

    Suggested bars (each removes one motion):
      bar A D

    Rigid clusters:
      held still: A, B, C
      bars on their own: C-D

    Critical bars (losing any one would loosen the frame):
      A-B, B-C, C-A, C-D

    Redundant bars: none\n
    """
  check_report(frame, report, exit_code: 1)
}

test "a file whose lines all end with CR is read" with scenarios {
  with_tool(() => {
    write_file("old.frame", "# a triangle\n{triangle}\n".replace("\n", "\r"))
    expect run_command("old.frame") == CommandResult { exit_code: 0, stdout: triangle_report }
  })
}

test "a line number counts each CR LF, CR and LF once" with scenarios {
  with_tool(() => {
    expect run_command("", input: "joint A 0 0\r\n# note\r\rjoint B 4 0\nbar A Q\r")
      == refused("line 5: there's no joint named Q")
  })
}

test "a frame gets the same answer whichever ending its lines have" (sample: Sample)
    with scenarios {
  text = "# a frame\n\n{sample.text(:tiny)}{each("", "bar J0 nowhere\n")}"
  with_tool(() => {
    expected = run_command("", input: text)
    for ending in ["\r", "\r\n"] {
      expect run_command("", input: text.replace("\n", ending)) == expected
    }
  })
}

test "a reader that goes away ends the tool with 141" with scenarios {
  with_tool(() => {
    process = start_command("triangle")
    process.close_output()
    expect process.wait_for_exit(1m) == 141
  })
}

test "a frame that only turns as a whole is warned about its redundant bars" with scenarios {
  frame = """
    joint A 0 0\njoint B 4 0\njoint C 4 3\njoint D 0 3\nbar A B\nbar B C\nbar C D\nbar D A\nbar A C
    bar B D\nbar B A\npin A
    """
  report = """
    Wobbles: it has 1 independent motion.
    4 joints, 7 bars, 1 support

    Motion 1 moves the whole frame:
      B ↑ (0, 1)
      C ↖ (-3/4, 1)
      D ← (-3/4, 0)

    Only more support can remove 1 motion of the whole frame.

    Rigid clusters:
      held still: A
      moving as one: A, B, C, D

    Critical bars: none

    Redundant bars (losing any one would not):
      A-B, B-C, C-D, D-A, A-C, B-D, B-A
    At most 2 can go together, such as:
      B-D, B-A
    The frame wobbles, so losing any of these may still let it move further.\n
    """
  check_report(frame, report, exit_code: 1)
}

test "long names are padded in a motion, and wrapped in the lists" with scenarios {
  frame = """
    joint west_abutment 0 0\njoint west_quarter 4 3\njoint west_haunch 4 1
    joint crown_hinge 8 4\njoint west_springing 0 2\njoint west_spandrel 8 6
    joint east_abutment 16 0\njoint east_haunch 12 1\nbar west_abutment west_haunch
    bar west_abutment west_springing\nbar west_springing west_haunch
    bar west_springing west_quarter\nbar west_haunch west_quarter\nbar west_haunch crown_hinge
    bar west_quarter crown_hinge\nbar west_quarter west_spandrel\nbar west_spandrel crown_hinge
    bar crown_hinge east_haunch\nbar east_haunch east_abutment\nbar crown_hinge east_abutment
    pin west_abutment\nroller east_abutment 1 0
    """
  report = """
    Wobbles: it has 1 independent motion.
    8 joints, 12 bars, 2 supports

    Motion 1 changes its shape:
      west_quarter   ↘ (3/8, -1/2)
      west_haunch    ↘ (1/8, -1/2)
      crown_hinge    ↘ (1/2, -1)
      west_springing → (1/4, 0)
      west_spandrel  ↘ (3/4, -1)
      east_abutment  → (1, 0)
      east_haunch    ↘ (7/8, -1/2)

    Suggested bars (each removes one motion):
      bar west_spandrel east_haunch

    Rigid clusters:
      held still: west_abutment
      moving as one: west_abutment, west_quarter, west_haunch, crown_hinge,
        west_springing, west_spandrel
      moving as one: crown_hinge, east_abutment, east_haunch

    Critical bars (losing any one would loosen the frame):
      west_abutment-west_haunch, west_abutment-west_springing,
      west_springing-west_haunch, west_springing-west_quarter,
      west_haunch-west_quarter, west_haunch-crown_hinge, west_quarter-crown_hinge,
      west_quarter-west_spandrel, west_spandrel-crown_hinge,
      crown_hinge-east_haunch, east_haunch-east_abutment,
      crown_hinge-east_abutment

    Redundant bars: none\n
    """
  check_report(frame, report, exit_code: 1)
}
