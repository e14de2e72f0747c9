import big { Integer }
import ./model
import ./solver { Equation, Term }

type Coefficient = Int where -3 <= it <= 3
type Unknown = Int where 0 <= it <= 6

fn space_of(matrix: [model.Row]) -> Space {
  solver.solve(7, matrix.map(row => Equation {
    terms: List.filled_by(row.size, unknown => Term { unknown, coefficient: row[unknown] }),
  }))
}

test "of two unknowns that are tied together, the first in the order is kept" {
  space = space_of(model.matrix_of([[2, -3, 0], [0, 0, 1]]))
  expect leading_unknowns(space, [0, 1, 2, 3]) == [0, 3]
  expect leading_unknowns(space, [3, 2, 1, 0]) == [3, 1]
}

test "an unknown is kept just when setting it to 0 is a new equation" (
  drawn: [[Coefficient; 7]?; 6],
  order: List<Unknown>,
) {
  var matrix: List<model.Row> =
    drawn.filter_map(row => (try row).map(cell => Integer.from_int(cell)))
  found = leading_unknowns(space_of(matrix), order.map(unknown => Size(unknown)))

  var expected = List<Size>()
  for unknown in order {
    before = model.rank(matrix)
    matrix.push(List.filled_by(7, other => Integer.from_int(if other == unknown { 1 } else { 0 })))
    if model.rank(matrix) > before { expected.push(unknown) }
  }

  expect found == expected
}
