// Sets some of a space's unknowns to 0 in turn, and finds those that weren't always 0 already.
//
// The solver could do that. But its vectors are over a common denominator, so correcting one
// rewrites all of it, and a self-stress that runs the length of a truss is corrected at every
// panel. Here each entry is a fraction of its own, so a correction only touches the pivot's.
import ./fraction { Fraction }
import ./solver { Solution, Space }

// Goes through `order`, and keeps each unknown that some solution sets while it leaves those
// already kept at 0.
pub fn leading_unknowns(space: Space, order: [Size]) -> List<Size> {
  var rows = space.basis.map(solution => Row.of(solution)), kept = List<Size>()
  for unknown in order {
    pivot = rows.swap_remove(find_pivot(rows, unknown) else continue)
    for edit row in rows { row.clear(unknown, pivot) }
    kept.push(unknown)
  }

  kept
}

// A solution. An unknown is 0 just when it has no entry.
type Row { entries: Map<Size, Fraction> }

fn Row.of(solution: Solution) -> Row {
  var entries = Map<Size, Fraction>()
  for unknown, entry in solution.vector.entries { entries[unknown] = Fraction.whole(entry) }
  Row { entries }
}

// Subtracts as much of `pivot` as leaves `unknown` at 0.
fn Row.clear(edit self, unknown: Size, pivot: Row) {
  own = @entries.get(unknown) else return
  ratio = own.divided_by(pivot.entries.get(unknown) else panic("a pivot sets its unknown"))
  for other, entry in pivot.entries {
    rest = (@entries.get(other) else Fraction.zero()).minus_product(ratio, entry)
    if rest.top.is_zero() { @entries.swap_remove(other) } else { @entries[other] = rest }
  }
}

// Of the rows that set `unknown`, the shortest is best, since its entries spread to the others.
fn find_pivot(rows: [Row], unknown: Size) -> Size? {
  var best: Size? = none
  for position, row in rows {
    if best is some(other) and rows[other].entries.size <= row.entries.size { continue }
    if row.entries.has(unknown) { best = position }
  }

  best
}
