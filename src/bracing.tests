import ./samples { Placement, Sample }

fn batches_of(frame: Frame) -> List<List<Bar>> {
  var pairs = Pairs.of(frame), batches = List<List<Bar>>()
  while pairs.next_batch(frame) is some(batch) { batches.push(batch) }
  batches
}

test "the number of batches is bounded by the joints, however far apart they are" (sample: Sample) {
  (frame, _) = sample.build(each(Placement.all))
  expect batches_of(frame).size <= frame.joints.size.pow(2)
}

test "each pair that a bar could join is given out once, shortest first" (sample: Sample) {
  (frame, sketch) = sample.build(each(Placement.all))
  var left = List<(Int, Int)>()
  for b, at in sketch.joints {
    for a in 0..b {
      if sketch.joints[a] != at { left.push((a, b)) }
    }
  }

  left.sort()
  for bar in batches_of(frame).flat_map(batch => batch) {
    expect sketch.shortest(left) == (bar.from, bar.to)
    left.retain(pair => pair != (bar.from, bar.to))
  }

  expect left.is_empty()
}
