import ./analysis
import ./model { Sketch }
import ./parser
import ./samples { Placement, Sample }

fn trim_of(frame: Frame) -> List<Int> {
  bars = analysis.analyze(frame, should_trim: true).trim else panic("it was asked for")
  bars.map(bar => Int(bar))
}

test "the bars are the model's, and as many as can go" (sample: Sample) {
  (frame, sketch) = sample.build(each(Placement.all))
  check_trim(frame, sketch)
}

test "the bars are the model's on larger frames" {
  set_time_limit(120s)
  (frame, sketch) = samples.larger(each(50..65))
  check_trim(frame, sketch)
}

fn check_trim(frame: Frame, sketch: Sketch) {
  taken = trim_of(frame)
  expect taken == sketch.trimmed()

  lean = sketch.keeping(bar => not taken.has(bar))
  expect lean.motion_count() == sketch.motion_count()
  expect model.rank(lean.rows()) == lean.rows().size
}

test "no other bars that can go together save more length" (sample: Sample) {
  (frame, sketch) = Sample { ..sample, bars: sample.bars.first_items(7) }.build(each(Placement.all))
  taken = trim_of(frame)
  count = sketch.motion_count()
  for choice in 0..1 << sketch.bars.size {
    others =
      List.filled_by(sketch.bars.size, bar => Int(bar)).filter(bar => (choice >> bar) % 2 == 1)
    if sketch.keeping(bar => not others.has(bar)).motion_count() > count { continue }

    // Each of the others can be paired with a bar of its own that's at least as long.
    for other in others {
      as_long = others.count(bar => not sketch.length(other).is_larger(sketch.length(bar)))
      expect taken.count(bar => not sketch.length(other).is_larger(sketch.length(bar))) >= as_long
    }
  }
}

test "a long bar stays if it's needed once a longer one has gone" {
  // The five long bars have only one to spare, so the short bar between the pins goes next.
  frame = parser.parse("""
    joint A 0 0\njoint B 1 0\njoint C 9 9\njoint D 0 9\npin A\npin B
    bar A B\nbar A D\nbar D C\nbar B D\nbar B C\nbar A C
    """)
  expect trim_of(frame) == [5, 0]
}

test "among many equal bars, the earlier ones go" {
  frame = parser.parse("joint A 0 0\njoint B 3 4\n" + "bar A B\nbar B A\n".repeat(30))
  expect trim_of(frame) == List.filled_by(59, bar => Int(bar))
}

test "nothing is worked out unless it's asked for" {
  expect analysis.analyze(parser.parse("joint A 0 0\njoint B 3 4\nbar A B\nbar A B")).trim is none
}
