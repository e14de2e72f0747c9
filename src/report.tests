import ./analysis
import ./parser

fn report_on(input: Str) -> Text {
  frame = parser.parse(input)
  text(frame, analysis.analyze(frame))
}

test "a motion is shown as arrows and exact fractions" {
  linkage = """
    joint A 0 0\njoint B 6 0\njoint top 4 3\njoint D 0 3
    bar A D\nbar D top\nbar top B\npin A\npin B
    """
  expect report_on(linkage) == """
    Wobbles: it has 1 independent motion.
    4 joints, 3 bars, 2 supports

    Motion 1 changes its shape:
      top ↗ (1, 2/3)
      D   → (1, 0)

    Suggested bars (each removes one motion):
      bar A top

    Rigid clusters:
      held still: A, B
      bars on their own: A-D, D-top, top-B

    Critical bars (losing any one would loosen the frame):
      A-D, D-top, top-B

    Redundant bars: none\n
    """
}

test "a long list is wrapped" {
  names = List.filled_by(12, index => "joint{index}")
  expect list_lines("held still: ", names).lines() == [
    "  held still: joint0, joint1, joint2, joint3, joint4, joint5, joint6, joint7,",
    "    joint8, joint9, joint10, joint11",
  ]
}

const triangle = "joint A 0 0\njoint B 4 0\njoint C 2 3\nbar A B\nbar B C\nbar C A\n"

test "a frame with no supports is judged by its shape" {
  expect report_on(triangle).starts_with("Rigid: it keeps its shape, though it has no supports")
}

test "a frame on one pin turns as a whole" {
  expect report_on(triangle + "pin A").contains("""
    Motion 1 moves the whole frame:
      B ↑ (0, 1)
      C ↖ (-3/4, 1/2)
    """)
}

test "a flex leaves the largest cluster where it is" {
  expect report_on("joint tip 7 3\nbar C tip\n" + triangle)
    .contains("Motion 1 changes its shape:\n  tip ↑ (0, 1)\n\n")
}

test "redundant bars are listed, with how many can go" {
  expect report_on(triangle + "pin A\npin B").ends_with("""
    Critical bars (losing any one would loosen the frame):
      B-C, C-A

    Redundant bars (losing any one would not):
      A-B
    Only one of them can go.\n
    """)
  expect report_on(triangle + "pin A\npin B\npin C").ends_with("""
    Critical bars: none

    Redundant bars (losing any one would not):
      A-B, B-C, C-A
    At most 3 can go together, such as:
      A-B, B-C, C-A\n
    """)
}

test "it says why when no bar would help" {
  flat = triangle.replace("C 2 3", "C 2 0")
  expect report_on(flat)
    .contains("\n\nNo bar can remove 1 motion, as all the joints are on one line.\n\n")
  expect report_on(triangle + "roller A 1 0")
    .contains("\n\nOnly more support can remove 2 motions of the whole frame.\n\n")
}
