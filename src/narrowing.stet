// Sets some of a space's unknowns to 0 in turn, and finds those that weren't always 0 already.
//
// The solver could do that. But its vectors are over a common denominator, so correcting one
// rewrites all of it, and a self-stress that runs the length of a truss is corrected at every
// panel. Here each entry is a fraction of its own, so a correction only touches the pivot's.
import ./fraction { Fraction }
import ./mixing { combination }
import ./solver { Solution, Space }
import ./vector { Values }

part proofs/narrowing

// Some solution sets `unknown`, while it leaves all the `zeroed` ones at 0.
pub spec fn can_set(space: Space, zeroed: [Size], unknown: Size) -> Bool {
  any values: Values { is_left(space, zeroed, values) and values.at(unknown) != 0 }
}

pub spec fn is_left(space: Space, zeroed: [Size], values: Values) -> Bool {
  space.has(values) and every unknown in zeroed { values.at(unknown) == 0 }
}

pub spec fn leaders(space: Space, order: [Size]) -> [Size] {
  last = order.last() else return []
  kept = leaders(space, order[..order.size - 1])
  if can_set(space, kept, last) { kept + [last] } else { kept }
}

// Goes through `order`, and keeps each unknown that some solution sets while it leaves those
// already kept at 0.
pub fn leading_unknowns(space: Space, order: [Size]) -> List<Size> {
  claim result == leaders(space, order)

  var rows = rows_of(space), kept = List<Size>()
  for turn, unknown in order {
    // The rows stand for all the solutions that leave the kept unknowns at 0.
    invariant kept == leaders(space, order[..turn]) and is_basis(rows, space, kept)

    if narrow(edit rows, unknown, proof_only(space), proof_only(kept)) { kept.push(unknown) }
  }

  kept
}

fn rows_of(space: Space) -> List<Row> {
  claim is_basis(result, space, [])

  space.basis.map(solution => Row.of(solution))
}

// Keeps only the solutions in which `unknown` is 0. Returns false if it was in all of them already.
fn narrow(
  edit rows: List<Row>,
  unknown: Size,
  space: ProofOnly<Space>,
  zeroed: ProofOnly<List<Size>>,
) -> Bool {
  proved require is_basis(rows, space, zeroed)
  claim result == can_set(space, zeroed, unknown)
  claim is_basis(rows, space, if result { zeroed + [unknown] } else { zeroed })

  position = find_pivot(rows, unknown) else {
    proof none_can_set(rows, space, zeroed, unknown)
    return false
  }

  proof stays_complete(rows, space, zeroed, unknown, position)
  pivot = rows.swap_remove(position)
  for edit row in rows { row.clear(unknown, pivot) }
  true
}

// For the proofs: a solution in whole numbers, what a row has divided it by, and the unknown that
// no other row sets.
spec data Whole { values: Values, scale: Int, free_unknown: Size }

// A solution. An unknown is 0 just when it has no entry.
type Row { entries: Map<Size, Fraction>, whole: ProofOnly<Whole> }
  claim @whole.scale != 0
  claim every unknown: Size {
    stands_for(@entries.get(unknown), @whole.values.at(unknown), @whole.scale)
  }

spec fn stands_for(entry: Fraction?, top: Int, bottom: Int) -> Bool {
  if entry is some(known) { top != 0 and known.equals(top, bottom) } else { top == 0 }
}

spec fn Row.at(self, unknown: Size) -> Int { @whole.values.at(unknown) }

fn Row.of(solution: Solution) -> Row {
  claim result.whole.values == solution.vector.values()
  claim result.whole.free_unknown == solution.free_unknown

  var entries = Map<Size, Fraction>()
  for unknown, entry in solution.vector.entries {
    invariant every each: Size {
      stands_for(
        entries.get(each),
        if _rest.has(each) { 0 } else { solution.vector.value(each) },
        1,
      )
    }

    entries[unknown] = Fraction.whole(entry)
  }

  Row {
    entries,
    whole: proof_only(
      Whole { values: solution.vector.values(), scale: 1, free_unknown: solution.free_unknown }
    ),
  }
}

// Subtracts as much of `pivot` as leaves `unknown` at 0.
fn Row.clear(edit self, unknown: Size, pivot: Row) {
  proved require pivot.at(unknown) != 0
  claim @whole.free_unknown == (old self).whole.free_unknown and @at(unknown) == 0
  claim every other: Size {
    if pivot.at(other) == 0 { (@at(other) == 0) == ((old self).at(other) == 0) }
  }

  claim every space: Space {
    if space.has((old self).whole.values) and space.has(pivot.whole.values) {
      space.has(@whole.values)
    }
  } by {
    if (old self).at(unknown) != 0 {
      space.has_combination(
        1,
        @whole.values,
        pivot.at(unknown),
        (old self).whole.values,
        (old self).at(unknown),
        pivot.whole.values,
      )
    }
  }

  own = @entries.get(unknown) else return
  lead = pivot.entries.get(unknown) else panic("a pivot sets its unknown")
  ratio = own.divided_by(lead)
  spec before = @whole
  spec after = Whole {
    values: combination(
      pivot.at(unknown),
      before.values,
      before.values.at(unknown),
      pivot.whole.values,
    ),
    scale: before.scale * pivot.at(unknown),
    free_unknown: before.free_unknown,
  }

  proof quotient_equals(
    ratio,
    own,
    lead,
    before.values.at(unknown),
    before.scale,
    pivot.at(unknown),
    pivot.whole.scale,
  )
  prove every each: Size {
    if not pivot.entries.has(each) {
      stands_for(@entries.get(each), after.values.at(each), after.scale)
    }
  } by {
    prove pivot.at(each) == 0
    rescales(@entries.get(each), before.values.at(each), before.scale, pivot.at(unknown))
  }

  for other, entry in pivot.entries {
    invariant every each: Size {
      if _rest.has(each) {
        stands_for(@entries.get(each), before.values.at(each), before.scale)
      } else {
        stands_for(@entries.get(each), after.values.at(each), after.scale)
      }
    }

    had = @entries.get(other) else Fraction.zero()
    rest = had.minus_product(ratio, entry)
    proof rest_equals(
      rest,
      had,
      ratio,
      entry,
      before.values.at(other),
      before.scale,
      before.values.at(unknown),
      pivot.at(unknown),
      pivot.at(other),
      pivot.whole.scale,
    )
    prove rest.equals(after.values.at(other), after.scale)
    prove (rest.top.value() == 0) == (after.values.at(other) == 0)
    if rest.top.is_zero() { @entries.swap_remove(other) } else { @entries[other] = rest }
  }

  @whole = proof_only(after)
}

// Of the rows that set `unknown`, the shortest is best, since its entries spread to the others.
fn find_pivot(rows: [Row], unknown: Size) -> Size? {
  claim match result {
    some(position) => position < rows.size and rows[position].at(unknown) != 0
    none => every row in rows { row.at(unknown) == 0 }
  }

  var best: Size? = none
  for position, row in rows {
    if best is some(other) and rows[other].entries.size <= row.entries.size { continue }
    if row.entries.has(unknown) { best = position }
  }

  best
}
