import ./parser
import ./samples { Placement, Sample }

test "every joint is inside the margins" (sample: Sample) {
  layout = Layout.of(sample.build(each(Placement.all)).0)
  for at in layout.joints {
    expect margin <= at.x.round() <= width - margin
    expect margin <= at.y.round() <= (layout.height - margin).round()
  }
}

test "a frame is drawn the right way up, however large its numbers are" {
  zeros = "0".repeat(each(0, 400))
  layout = Layout.of(parser.parse("joint A 5{zeros} 1{zeros}\njoint B 9{zeros} 2{zeros}"))
  expect layout.joints.map(at => (at.x.round(), at.y.round())) == [(70.0, 260.0), (830.0, 70.0)]
}
