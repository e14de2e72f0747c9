fn refusal(text: Str) -> Text {
  _ = parse(text) catch e { return e.message() }
  "accepted"
}

test "reads joints, bars and supports in any order, with comments" {
  text = "\u{feff}bar A B # deck\r\n\n  roller B 1 -2\njoint A 0 -3\njoint\tB +4 5\npin A"
  expect parse(text) == Frame {
    joints: [
      Joint { name: "A", at: Point.of(0, -3), support: :pin },
      Joint { name: "B", at: Point.of(4, 5), support: :roller(Point.of(1, -2)) },
    ],
    bars: [Bar { from: 0, to: 1 }],
  }
}

test "a coordinate can have any number of digits" {
  digits = "9".repeat(6000)
  expect parse("joint A -{digits} 0").joints[0].at.x.decimal() == "-{digits}"
}

test "the loads on a joint add up, whatever their size, and one of 0 still counts" {
  digits = "9".repeat(6000)
  text = """
    load A 1 -2\njoint A 0 0\njoint B 1 0\njoint C 2 0\npin A
    load A {digits} 5\nload B 0 0\nload A -{digits} +4
    """
  expect parse(text).joints.map(joint => joint.load) == [Point.of(1, 7), Point.of(0, 0), none]
}

test "a mistake is reported with its line" {
  two = "joint A 0 0\njoint B 1 0\n"
  expect refusal("# nothing\n") == "the frame has no joints"
  expect refusal(two + "beam A B")
    == "line 3: expected joint, bar, pin, roller or load, but found 'beam'"
  expect refusal("joint A 0") == "line 1: expected 'joint NAME X Y'"
  expect refusal(two + "bar A") == "line 3: expected 'bar JOINT JOINT'"
  expect refusal(two + "pin A B") == "line 3: expected 'pin JOINT'"
  expect refusal(two + "roller A") == "line 3: expected 'roller JOINT DX DY'"
  expect refusal(two + "load A -10") == "line 3: expected 'load JOINT FX FY'"
  expect refusal(two + "load A 1 2 3") == "line 3: expected 'load JOINT FX FY'"
  expect refusal(two + "load A 0 2.5") == "line 3: '2.5' isn't a whole number"
  expect refusal(two + "load C 0 1") == "line 3: there's no joint named C"
  expect refusal("joint A 0 1.5") == "line 1: '1.5' isn't a whole number"
  expect refusal("joint A-1 0 0")
    == "line 1: the name 'A-1' has a hyphen, a comma or a control character"
  expect refusal(two + "joint A 2 2") == "line 3: there's already a joint named A"
  expect refusal(two + "bar A C") == "line 3: there's no joint named C"
  expect refusal(two + "bar A A") == "line 3: the bar's ends are at the same place"
  expect refusal(two + "joint C 0 0\nbar A C") == "line 4: the bar's ends are at the same place"
  expect refusal(two + "roller A 0 -0") == "line 3: a roller's direction can't be 0 0"
  expect refusal(two + "pin A\nroller A 1 0") == "line 4: joint A already has a support"
}

test "damaged input is read or refused, and never panics" (position: u8, new_byte: u8?) {
  var input =
    copy "joint A 0 0\njoint B 1 -2 # c\nbar A B\npin A\nroller B 1 0\nload B 0 -1\n".bytes
  index = Int(position) % input.size
  if new_byte is some(byte) { input[index] = byte } else { input.truncate(index) }
  _ = refusal(input.utf8_lossy())
}

table Ending | text: Str {
  lf         | "\n"
  cr         | "\r"
  cr_lf      | "\r\n"
}

type Line = blank | comment | joint | joint_and_comment

test "each line is read and counted, in any mix of endings" (
  lines: List<(Line, Ending)>,
  last_ending: Ending?,
) {
  var text = "", names = List<Text>()
  for index, (line, ending) in lines {
    if line is :joint | :joint_and_comment {
      text.add("joint J{index} {index} 0")
      names.push("J{index}")
    }

    if line is :comment | :joint_and_comment { text.add("# note") }

    // With nothing between them, a CR and an LF would be one ending.
    if text.ends_with("\r") and ending is :lf { text.add(" ") }
    text.add(ending.text)
  }

  tail = last_ending?.text else ""
  expect parse("{text}joint Z 0 0{tail}").joints.map(joint => joint.name) == names + ["Z"]
  expect refusal("{text}pin Z{tail}") == "line {lines.size + 1}: there's no joint named Z"
}

test "no other character ends a line" {
  others = List.filled_by(256, code => Char(u8(code))) + ['\u{2028}', '\u{2029}']
  for other in others.filter(char => char is not '\n' | '\r') {
    expect refusal("# note{other}joint A 0 0\npin A") == "line 2: there's no joint named A"
  }
}
