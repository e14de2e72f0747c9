import ./model { Root, Row, Sketch }
import ./ordering
import ./samples { Loads, Placement, Sample }

test "a force is given just when it's the same in every balance" (sample: Sample, loads: Loads) {
  (frame, sketch) = sample.build(each(Placement.all))
  check_forces(frame, sketch, loads.on(sketch))
}

test "that holds for larger frames" {
  seed = each(0..50)
  (frame, sketch) = samples.larger(seed)
  check_forces(frame, sketch, Loads.seeded(seed).on(sketch))
}

fn check_forces(frame: Frame, sketch: Sketch, loads: Row) {
  if not sketch.can_balance(loads) { return }

  expected = sketch.forces(loads) else panic("the model found no balance")
  found = forces(samples.loaded(frame, loads), ordering.joint_order(frame))
  expect found.bars.size == expected.bars.size
  for index, force in found.bars { expect is_same(force, expected.bars[index]) }

  expect found.supports.map(each => Int(each.joint)) == expected.supports.map(each => each.0)
  for index, (_, x, y) in expected.supports {
    expect is_same(found.supports[index].x, x) and is_same(found.supports[index].y, y)
  }
}

fn is_same(found: Force?, expected: Root?) -> Bool {
  (some(force), some(root)) = (found, expected) else return found is none and expected is none
  force.sign() == root.sign
    and force.ratio.top.pow(2).mul(force.square).mul(root.bottom)
      == root.top.mul(force.ratio.bottom.pow(2))
}
