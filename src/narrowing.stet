// Sets some of a space's unknowns to 0 in turn, and finds those that weren't always 0 already.
//
// This is elimination, with a row for each solution in the space's basis. The solver could do it,
// but it rewrites whole rows, and a self-stress that runs the length of a truss has thousands of
// very long entries, few of which are ever looked at. So here the rows exist only in the proofs.
// The code keeps the steps, and replays them on an unknown's entries when its turn comes.
import ./fraction { Fraction }
import ./mixing { combination }
import ./solver { Space }
import ./vector { Values }

part proofs/narrowing

// Some solution sets `unknown`, while it leaves all the `zeroed` ones at 0.
pub spec fn can_set(space: Space, zeroed: [Size], unknown: Size) -> Bool {
  any values: Values { is_left(space, zeroed, values) and values.at(unknown) != 0 }
}

// It's a solution, and it leaves all the `zeroed` unknowns at 0.
pub spec fn is_left(space: Space, zeroed: [Size], values: Values) -> Bool {
  space.has(values) and every unknown in zeroed { values.at(unknown) == 0 }
}

// The unknowns that `leading_unknowns` has to keep.
pub spec fn leaders(space: Space, order: [Size]) -> [Size] {
  last = order.last() else return []
  kept = leaders(space, order[..order.size - 1])
  if can_set(space, kept, last) { kept + [last] } else { kept }
}

// Goes through `order`, and keeps each unknown that some solution sets while it leaves those
// already kept at 0.
pub fn leading_unknowns(space: Space, order: [Size]) -> List<Size> {
  claim result == leaders(space, order)

  var elimination = Elimination.of(space), kept = List<Size>()
  for turn, unknown in order {
    // The rows stand for all the solutions that leave the kept unknowns at 0.
    invariant kept == leaders(space, order[..turn]) and is_basis(elimination.rows, space, kept)

    column = elimination.column(space, unknown)
    pivot = find_pivot(space, column) else {
      proof none_can_set(elimination.rows, space, kept, unknown)
      continue
    }

    proof stays_basis(elimination.rows, space, kept, unknown, pivot)
    elimination.narrow(unknown, column, pivot)
    elimination.drop_finished_rows()
    kept.push(unknown)
  }

  kept
}

// One unknown's entries, by row. A row is missing if its entry is 0, or if it isn't needed.
type Column = Map<Size, Fraction>

// Chooses a row that sets the unknown. The one with the fewest entries is best, since they spread
// to the others. The code doesn't keep the rows, so it counts the entries that each began with.
fn find_pivot(space: Space, column: Column) -> Size? {
  claim if result is some(row) { column.has(row) } else { column.is_empty() }

  column.keys().min_by(row => space.basis[row].vector.entries.size)
}

// The steps so far. `is_needed` says which rows' entries are worth working out when the steps are
// replayed. A row that hasn't been a pivot is needed, since it may be the next one. A pivot's row
// ends up as 0, but its entry is subtracted from other rows on the way. So it's needed for as long
// as any of those is.
type Elimination {
  steps: List<Step>,
  is_needed: List<Bool>,
  first_rows: ProofOnly<List<Row>>,
  rows: ProofOnly<List<Row>>,
}
  claim are_chained(@first_rows, @steps, @rows)
  claim @is_needed.size == @rows.size and @is_needed.size == @first_rows.size
  claim every step in @steps { step.before.size == @rows.size }
  claim every row in 0..@rows.size { @is_needed[row] or @rows[row].values.is_zero() }
  claim every step in @steps { @rows[step.pivot].values.is_zero() and step.fits(@is_needed) }
  claim every later in 0..@steps.size {
    every earlier in 0..later { @steps[earlier].pivot != @steps[later].pivot }
  }

fn Elimination.of(space: Space) -> Elimination {
  claim result.first_rows == rows_of(space) and result.rows == rows_of(space)

  Elimination {
    steps: [],
    is_needed: List.filled(space.basis.size, true),
    first_rows: proof_only(rows_of(space)),
    rows: proof_only(rows_of(space)),
  }
}

// Works out an unknown's entries in the rows as they are now, by replaying every step.
fn Elimination.column(self, space: Space, unknown: Size) -> Column {
  proved require @first_rows == rows_of(space)
  claim is_column(result, @rows, unknown, @is_needed)

  var column = first_column(space, unknown, @is_needed)
  for done, step in @steps {
    invariant is_column(column, rows_after(@first_rows, @steps, done), unknown, @is_needed)

    step.apply(edit column, @is_needed, proof_only(unknown))
  }

  column
}

// Returns an unknown's entries before any step.
fn first_column(space: Space, unknown: Size, is_needed: [Bool]) -> Column {
  proved require is_needed.size == space.basis.size
  claim is_column(result, rows_of(space), unknown, is_needed)

  var column = Map<Size, Fraction>()
  for row, solution in space.basis {
    invariant every each, _ in column { each < row }
    invariant every each in 0..row {
      has_entry(column.get(each), rows_of(space)[each], unknown, is_needed[each])
    }

    if is_needed[row] and solution.vector.entries.get(unknown) is some(entry) {
      column[row] = Fraction.whole(entry)
    }
  }

  column
}

// Keeps only the solutions in which `unknown` is 0.
fn Elimination.narrow(edit self, unknown: Size, column: Column, pivot: Size) {
  proved require is_column(column, @rows, unknown, @is_needed), column.has(pivot)
  proved require every row in @rows { row.scale != 0 }
  claim @rows == narrowed(old @rows, unknown, pivot) and @first_rows == old @first_rows

  step = Step.of(column, pivot, proof_only(unknown), @rows)
  @rows = proof_only(step.after())
  @steps.push(step)
}

// Stops working out the entries of each past pivot that no needed row depends on. Otherwise every
// step would be replayed in full on every later unknown, however few rows were left.
fn Elimination.drop_finished_rows(edit self) {
  claim @rows == old @rows and @first_rows == old @first_rows

  for step in reverse @steps {
    if @is_needed[step.pivot]
        and not step.ratios.any((row, _) => row != step.pivot and @is_needed[row]) {
      @is_needed[step.pivot] = false
    }
  }
}

// Subtracts from each row its ratio times the pivot's row, which leaves `unknown` at 0 in them all.
// The pivot's own row becomes 0 throughout.
type Step {
  pivot: Size,
  ratios: Map<Size, Fraction>,
  unknown: ProofOnly<Size>,
  before: ProofOnly<List<Row>>,
}
  claim @pivot < @before.size and @before[@pivot].at(@unknown) != 0
  claim every row in @before { row.scale != 0 }
  claim every row, _ in @ratios { row < @before.size }
  claim every row in 0..@before.size {
    is_ratio(@ratios.get(row), @before[row], @before[@pivot], @unknown)
  }

fn Step.of(
  column: Column,
  pivot: Size,
  unknown: ProofOnly<Size>,
  before: ProofOnly<List<Row>>,
) -> Step {
  proved require column.has(pivot), every row, _ in column { row < before.size }
  proved require every row in 0..before.size {
    before[row].scale != 0 and has_entry(column.get(row), before[row], unknown, true)
  }

  claim result.pivot == pivot and result.unknown == unknown and result.before == before

  lead = column.get(pivot) else panic("a pivot sets its unknown")
  var ratios = Map<Size, Fraction>()
  for row, entry in column {
    invariant every each: Size {
      ratios.has(each) == (column.has(each) and not _rest.has(each))
    }

    invariant every each, ratio in ratios { is_ratio(ratio, before[each], before[pivot], unknown) }

    ratio = entry.divided_by(lead)
    proof quotient_is_ratio(ratio, entry, lead, before[row], before[pivot], unknown)
    ratios[row] = ratio
  }

  Step { pivot, ratios, unknown, before }
}

// Replays this step on the entries of `column_unknown`, which comes later in the order.
fn Step.apply(self, edit column: Column, is_needed: [Bool], column_unknown: ProofOnly<Size>) {
  proved require is_column(column, @before, column_unknown, is_needed), @fits(is_needed)
  claim is_column(column, @after(), column_unknown, is_needed)

  prove every row in 0..@before.size {
    if not (column.has(@pivot) and @ratios.has(row) and is_needed[row]) {
      has_entry(column.get(row), @after()[row], column_unknown, is_needed[row])
    }
  } by {
    entry_stays(
      column.get(row),
      @before[row],
      @before[@pivot],
      @unknown,
      column_unknown,
      is_needed[row],
    )
  }

  lead = column.get(@pivot) else return
  for row, ratio in @ratios {
    invariant every each, _ in column { each < @before.size }
    invariant every each in 0..@before.size {
      if _rest.has(each) and is_needed[each] {
        has_entry(column.get(each), @before[each], column_unknown, true)
      } else {
        has_entry(column.get(each), @after()[each], column_unknown, is_needed[each])
      }
    }

    if not is_needed[row] { continue }

    had = column.get(row) else Fraction.zero()
    rest = had.minus_product(ratio, lead)
    proof rest_is_entry(
      rest,
      had,
      ratio,
      lead,
      @before[row],
      @before[@pivot],
      @unknown,
      column_unknown,
    )
    if rest.top.is_zero() { column.swap_remove(row) } else { column[row] = rest }
  }
}
