part of redundancy

// The forces balance if they do no work when any one unknown changes alone.
spec fn is_stress(equations: [Equation], unknown_count: Size, forces: Values) -> Bool {
  forces.is_zero_from(equations.size) and every unknown in 0..unknown_count {
    work(equations, equations.size, forces, unit(unknown)) == 0
  }
}

spec fn is_stressed(equations: [Equation], unknown_count: Size, index: Size) -> Bool {
  any forces: Values {
    is_stress(equations, unknown_count, forces) and forces.at(index) != 0
  }
}

// The values satisfy the first `count` equations, apart from the one that's lost.
spec fn satisfies_others(values: Values, equations: [Equation], count: Int, lost: Size) -> Bool {
  require 0 <= count <= equations.size

  every index in 0..count { index == lost or equations[index].total(values) == 0 }
}

// The bars' equations come first, and then the supports'. A bar that has gone has an empty one.
spec fn are_equations_of(frame: Frame, equations: [Equation], gone: [Size]) -> Bool {
  frame.bars.size <= equations.size
    and (every values: Values {
      every index, bar in frame.bars {
        equations[index].total(values)
          == if gone.has(index) { 0 } else { stretch(frame, bar, values) }
      }
    })
    and every values: Values {
      respects_supports(frame, values)
        == every index in frame.bars.size..equations.size { equations[index].total(values) == 0 }
    }
}

proof fn critical_if_unstressed(frame: Frame, equations: [Equation], gone: [Size], lost: Size) {
  require lost < frame.bars.size, not gone.has(lost), are_equations_of(frame, equations, gone)
  claim is_stressed(equations, 2 * frame.joints.size, lost)
    == not is_critical_without(frame, gone, lost)

  follows_if_stressed(equations, 2 * frame.joints.size, lost)
}

spec fn blanked(equations: [Equation], gone: [Size]) -> [Equation] {
  opaque

  claim result.size == equations.size
  claim every index in 0..equations.size {
    every values: Values {
      result[index].total(values)
        == if gone.any(bar => bar == index) { 0 } else { equations[index].total(values) }
    }
  }

  if equations.size == 0 { return [] }

  last = equations.size - 1
  blanked(equations[..last], gone)
    + [if gone.any(bar => bar == last) { Equation { terms: [] } } else { equations[last] }]
}

spec fn unloaded(forces: Values, gone: [Size]) -> Values {
  opaque

  claim every index: Size {
    result.at(index) == if gone.has(index) { 0 } else { forces.at(index) }
  }

  Values {
    numbers: range_list(0, forces.numbers.size)
      .map(index => if gone.any(bar => bar == index) { 0 } else { forces.at(index) }),
  }
}

// The self-stresses of what's left are those that put no force in the bars that have gone.
proof fn stressed_without(
  equations: [Equation],
  unknown_count: Size,
  stresses: Space,
  gone: [Size],
  lost: Size,
) {
  require every forces: Values {
    stresses.has(forces) == is_stress(equations, unknown_count, forces)
  }

  require not gone.has(lost)
  claim can_set(stresses, gone, lost) == is_stressed(blanked(equations, gone), unknown_count, lost)

  prove every forces: Values {
    if is_left(stresses, gone, forces) {
      is_stress(blanked(equations, gone), unknown_count, forces)
    }
  } by {
    same_work(equations, forces, blanked(equations, gone), forces, equations.size)
  }

  prove every forces: Values {
    if is_stress(blanked(equations, gone), unknown_count, forces) and forces.at(lost) != 0 {
      can_set(stresses, gone, lost)
    }
  } by {
    same_work(equations, unloaded(forces, gone), blanked(equations, gone), forces, equations.size)
    prove is_left(stresses, gone, unloaded(forces, gone))
  }
}

proof fn same_work(
  equations: [Equation],
  forces: Values,
  others: [Equation],
  other_forces: Values,
  count: Int,
) {
  require 0 <= count <= equations.size == others.size
  require every index in 0..equations.size {
    every values: Values {
      forces.at(index) * equations[index].total(values)
        == other_forces.at(index) * others[index].total(values)
    }
  }

  claim every values: Values {
    work(equations, count, forces, values) == work(others, count, other_forces, values)
  }

  if count > 0 {
    same_work(equations, forces, others, other_forces, count - 1)
  }
}

// An equation follows from the others just when some self-stress puts a force in it.
proof fn follows_if_stressed(equations: [Equation], unknown_count: Size, lost: Size) {
  require lost < equations.size
  claim is_stressed(equations, unknown_count, lost) == every values: Values {
    if values.is_zero_from(unknown_count)
        and satisfies_others(values, equations, equations.size, lost) {
      equations[lost].total(values) == 0
    }
  }

  if is_stressed(equations, unknown_count, lost) {
    prove every forces: Values {
      every values: Values {
        if is_stress(equations, unknown_count, forces)
            and forces.at(lost) != 0
            and values.is_zero_from(unknown_count)
            and satisfies_others(values, equations, equations.size, lost) {
          equations[lost].total(values) == 0
        }
      }
    } by {
      stress_does_no_work(equations, unknown_count, forces, values, unknown_count)
      only_one_works(equations, equations.size, forces, values, lost)
    }
  } else {
    spec values = loosening(equations, unknown_count, lost, unit(lost), equations.size)
    loosening_works(equations, unknown_count, lost, unit(lost), equations.size)
    only_one_works(equations, equations.size, unit(lost), values, lost)
  }
}

proof fn stress_does_no_work(
  equations: [Equation],
  unknown_count: Size,
  forces: Values,
  values: Values,
  end: Int,
) {
  decreases end
  require is_stress(equations, unknown_count, forces)
  require 0 <= end <= unknown_count, values.is_zero_from(end)
  claim work(equations, equations.size, forces, values) == 0

  if end == 0 {
    velocities_combine(equations, equations.size, forces, values, 0, values, 0, values)
  } else {
    rest = combination(1, values, values.at(end - 1), unit(end - 1))
    stress_does_no_work(equations, unknown_count, forces, rest, end - 1)
    velocities_combine(
      equations,
      equations.size,
      forces,
      rest,
      1,
      values,
      values.at(end - 1),
      unit(end - 1),
    )
  }
}

// Given forces that don't balance, finds values on which they do work, and that satisfy the first
// `count` equations apart from the lost one.
spec fn loosening(
  equations: [Equation],
  unknown_count: Size,
  lost: Size,
  forces: Values,
  count: Int,
) -> Values {
  decreases count
  require 0 <= count <= equations.size

  if count == 0 {
    return unit(
      range_list(0, unknown_count)
          .first_where(unknown => work(equations, equations.size, forces, unit(unknown)) != 0)
        else 0
    )
  }

  last = count - 1
  first = loosening(equations, unknown_count, lost, forces, last)
  error = equations[last].total(first)
  if last == lost or error == 0 { return first }

  // Change the last force so that no work is done on `first`, and look again. Adding some of
  // `first` to what's found then mends the last equation, and leaves the work as it is.
  changed = combination(error, forces, work(equations, equations.size, forces, first), unit(last))
  second = loosening(equations, unknown_count, lost, changed, last)
  combination(error, second, equations[last].total(second), first)
}

proof fn loosening_works(
  equations: [Equation],
  unknown_count: Size,
  lost: Size,
  forces: Values,
  count: Int,
) {
  decreases count
  require 0 <= count <= equations.size, not is_stressed(equations, unknown_count, lost)
  require forces.is_zero_from(equations.size), forces.at(lost) != 0
  claim loosening(equations, unknown_count, lost, forces, count).is_zero_from(unknown_count)
  claim satisfies_others(
    loosening(equations, unknown_count, lost, forces, count),
    equations,
    count,
    lost,
  )
  claim work(
    equations,
    equations.size,
    forces,
    loosening(equations, unknown_count, lost, forces, count),
  ) != 0

  if count == 0 {
    prove not is_stress(equations, unknown_count, forces)
  } else {
    last = count - 1
    loosening_works(equations, unknown_count, lost, forces, last)
    first = loosening(equations, unknown_count, lost, forces, last)
    error = equations[last].total(first)
    if last != lost and error != 0 {
      done = work(equations, equations.size, forces, first)
      changed = combination(error, forces, done, unit(last))
      loosening_works(equations, unknown_count, lost, changed, last)
      second = loosening(equations, unknown_count, lost, changed, last)
      both = combination(error, second, equations[last].total(second), first)
      totals_combine(1, both, error, second, equations[last].total(second), first)
      velocities_combine(
        equations,
        equations.size,
        forces,
        both,
        error,
        second,
        equations[last].total(second),
        first,
      )
      forces_combine(equations, equations.size, second, changed, error, forces, done, unit(last))
      only_one_works(equations, equations.size, unit(last), second, last)
      prove work(equations, equations.size, forces, both)
        == work(equations, equations.size, changed, second)
    }
  }
}

proof fn only_one_works(
  equations: [Equation],
  count: Int,
  forces: Values,
  values: Values,
  one: Int,
) {
  require 0 <= count <= equations.size, 0 <= one < equations.size
  require every index in 0..count {
    index == one or forces.at(index) == 0 or equations[index].total(values) == 0
  }

  claim work(equations, count, forces, values)
    == if one < count { forces.at(one) * equations[one].total(values) } else { 0 }
}

// Work is linear in the velocities.
proof fn velocities_combine(
  equations: [Equation],
  count: Int,
  forces: Values,
  z: Values,
  a: Int,
  x: Values,
  b: Int,
  y: Values,
) {
  require 0 <= count <= equations.size
  require every unknown: Size { z.at(unknown) == a * x.at(unknown) - b * y.at(unknown) }
  claim work(equations, count, forces, z)
    == a * work(equations, count, forces, x) - b * work(equations, count, forces, y)

  if count > 0 {
    velocities_combine(equations, count - 1, forces, z, a, x, b, y)
    totals_combine(1, z, a, x, b, y)
  }
}

// It's linear in the forces too.
proof fn forces_combine(
  equations: [Equation],
  count: Int,
  values: Values,
  z: Values,
  a: Int,
  x: Values,
  b: Int,
  y: Values,
) {
  require 0 <= count <= equations.size
  require every index in 0..count { z.at(index) == a * x.at(index) - b * y.at(index) }
  claim work(equations, count, z, values)
    == a * work(equations, count, x, values) - b * work(equations, count, y, values)

  if count > 0 { forces_combine(equations, count - 1, values, z, a, x, b, y) }
}
