import ./analysis
import ./model { Row, Sketch }
import ./parser
import ./samples { Loads, Placement, Sample }

fn verdict_on(text: Str) -> LoadVerdict? { analysis.analyze(parser.parse(text)).load_verdict }

test "loads are carried just when they can be balanced" (sample: Sample, loads: Loads) {
  (frame, sketch) = sample.build(each(Placement.all))
  check_verdict(frame, sketch, loads.on(sketch))
}

test "that holds for larger frames" {
  seed = each(0..25)
  (frame, sketch) = samples.larger(seed)
  check_verdict(frame, sketch, Loads.seeded(seed).on(sketch))
}

fn check_verdict(frame: Frame, sketch: Sketch, loads: Row) {
  findings = analysis.analyze(samples.loaded(frame, loads))
  verdict = findings.load_verdict else panic("the frame has loads")
  expect (verdict is :carried(_)) == sketch.can_balance(loads)
  expect (verdict is :unbalanced) == sketch.is_pushed_away(loads)
}

test "a straight chain carries a load along it, but not one that's off by one part in 10^60" {
  zeros = "0".repeat(60)
  chain = "joint A 0 0\njoint B 3 7\njoint C 6 14\nbar A B\nbar B C\npin A\npin C\n"
  expect verdict_on(chain + "load B 3{zeros}0 7{zeros}0") is some(:carried(_))
  expect verdict_on(chain + "load B 3{zeros}0 7{zeros}1") is some(:drives([0]))
}

test "loads that balance can still drive a frame with no supports out of shape" {
  hinge = "joint A 0 0\njoint B 4 0\njoint C 0 3\nbar A B\nbar A C\nload B 4 -3\n"
  expect verdict_on(hinge + "load C -4 3") is some(:drives([0]))
  expect verdict_on(hinge + "load C -4 4") is some(:unbalanced)
}
