import ./model

type Coefficient = Int where -3 <= it <= 3

fn equation_of(row: [Int]) -> Equation {
  Equation {
    terms: List.filled_by(row.size, unknown => Term {
      unknown,
      coefficient: Integer.from_int(row[unknown]),
    }),
  }
}

fn row_of(vector: Vector, size: Size) -> List<Int> {
  List.filled_by(size, index => vector.at(index).to_int() else panic("the entries are small"))
}

test "the answer is in the smallest whole numbers" {
  space = solve(3, [equation_of([4, -6, 0]), equation_of([0, 10, -4])])
  expect space.basis.map(solution => row_of(solution.vector, 3)) == [[3, 2, 5]]
}

test "an equation that follows from the others removes nothing" {
  var space = Space.unconstrained(3)
  expect space.impose(equation_of([1, -1, 0])) and space.impose(equation_of([0, 1, -1]))
  expect not space.impose(equation_of([5, 0, -5])) and not space.impose(Equation { terms: [] })
  expect space.dimension() == 1
}

test "the basis is independent, complete, and satisfies every equation" (
  drawn: List<[Coefficient; 6]>,
) {
  rows: List<List<Int>> = drawn.map(row => row.map(cell => Int(cell)))
  space = solve(6, rows.map(row => equation_of(row)))
  basis = space.basis.map(solution => row_of(solution.vector, 6))
  expect basis.size == 6 - model.rank(model.matrix_of(rows))
  expect model.rank(model.matrix_of(basis)) == basis.size
  for row in rows {
    for solution in basis {
      expect List.filled_by(6, i => row[i] * solution[i]).sum() == 0
    }
  }
}
