import ../model
import ../parser
import ../samples { Placement, Sample }

test "every joint is inside the margins" (sample: Sample) {
  layout = Layout.of(sample.build(each(Placement.all)).0)
  for at in layout.joints {
    expect margin <= at.x.round() <= width - margin
    expect margin <= at.y.round() <= (layout.height - margin).round()
  }
}

test "a frame is drawn the right way up, however large its numbers are" {
  zeros = "0".repeat(each(0, 400))
  layout = Layout.of(parser.parse("joint A 5{zeros} 1{zeros}\njoint B 9{zeros} 2{zeros}"))
  expect layout.joints.map(at => (at.x.round(), at.y.round())) == [(70.0, 260.0), (830.0, 70.0)]
}

test "the joints are drawn to one scale, with y pointing up" (sample: Sample) {
  (frame, sketch) = sample.build(each(Placement.all))
  places = Layout.of(frame).joints
  steps = sketch.joints.map(at => at.minus(sketch.joints[0]))
  var longest = 0
  for joint, step in steps {
    if step.dot(step).compare(steps[longest].dot(steps[longest])) > 0 { longest = joint }
  }

  span = places[longest].minus(places[0]).length()
  expect (span > 200.0) == (longest != 0)
  for joint, step in steps {
    var expected = places[0]
    if step != model.pair(0, 0) {
      (x, y) = step.heading()
      share = model.ratio(step.dot(step), steps[longest].dot(steps[longest])).sqrt()
      expected = expected.plus(Pixel { x, y: -y }, span * share)
    }

    expect places[joint].minus(expected).length() < 0.001
  }
}
