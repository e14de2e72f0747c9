import ./model { Row, Sketch }
import ./samples { Loads, Placement, Sample }

test "loads that can be balanced are" (sample: Sample, loads: Loads) {
  (frame, sketch) = sample.build(each(Placement.all))
  check_balance(frame, sketch, loads.on(sketch))
}

test "that holds for larger frames" {
  seed = each(0..25)
  (frame, sketch) = samples.larger(seed)
  check_balance(frame, sketch, Loads.seeded(seed).on(sketch))
}

// With the bars' pulls added to the loads, the supports alone can balance what's left.
fn check_balance(frame: Frame, sketch: Sketch, loads: Row) {
  found = tensions(samples.loaded(frame, loads), ordering.joint_order(frame))
  var left = copy loads, scale = Integer.from_int(1)
  for index, row in sketch.rows()[..found.size] {
    for unknown, edit force in left {
      force = force.mul(found[index].bottom).sub(found[index].top.mul(scale).mul(row[unknown]))
    }

    scale = scale.mul(found[index].bottom)
  }

  expect sketch.keeping(_ => false).can_balance(left) == sketch.can_balance(loads)
}
