import ./parser
import ./samples { Placement, Sample }

test "every joint is taken just once" (sample: Sample) {
  (frame, _) = sample.build(each(Placement.all))
  expect joint_order(frame).sorted() == frame.joint_indexes()
}

test "the middle of a chain is left until last, whichever way the chain runs" {
  is_upright = each(false, true)
  var text = ""
  for index in 0..8 {
    text.add(
      if is_upright { "joint J{index} {index % 2} {index}\n" } else { "joint J{index} {index} 0\n" }
    )
    if index > 0 { text.add("bar J{index - 1} J{index}\n") }
  }

  frame = parser.parse(text)
  expect joint_order(frame).last() == 3
}
