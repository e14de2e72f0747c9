import ./analysis
import ./parser
import ./samples { Placement, Sample }

fn picture_of(text: Str) -> Text {
  frame = parser.parse(text)
  svg(frame, analysis.analyze(frame))
}

test "any frame can be drawn, with an arrow for each joint that moves" (sample: Sample) {
  (frame, _) = sample.build(each(Placement.all))
  findings = analysis.analyze(frame)
  picture = svg(frame, findings)
  arrow_count = report.wobbles(findings).sum(wobble => wobble.motion.moving_joints().size)
  expect picture.count("fill='{arrow_color}'") == arrow_count
  expect not picture.lower_ascii().contains("nan") and not picture.contains("inf")
}

test "an arrow points the way that the report says" {
  // B is drawn at (830, 70), and the report has it going straight up.
  picture = picture_of("joint A 0 0\njoint B 4 0\npin A\nbar {each("A B", "B A")}")
  expect picture.contains("<polygon points='830.0,9.5 ")
}

test "a joint's name can't become markup" {
  expect picture_of("joint <b>&c 0 0").contains(">&lt;b&gt;&amp;c</text>")
}
