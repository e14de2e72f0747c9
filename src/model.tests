// Slow, plain answers for the tests to compare with. Nothing here calls the program's own code.
import big { Integer }

// Returns the rank of a matrix, by textbook elimination.
pub fn rank(matrix: [List<Int>]) -> Int {
  var rows = matrix.map(row => row.map(cell => Integer.from_int(cell)))
  var found = 0, last_pivot = Integer.from_int(1)
  while rows.pop() is some(top) {
    column = top.find_where(cell => not cell.is_zero()) else continue
    for edit row in rows {
      factor = copy row[column]
      for index, edit cell in row {
        // Dividing by the last pivot is Bareiss's rule, and leaves no remainder.
        minor = cell.mul(top[column]).sub(factor.mul(top[index]))
        cell = (minor.div_rem_truncated(last_pivot) else panic("a pivot isn't 0")).quotient
      }
    }

    last_pivot = top[column]
    found += 1
  }

  found
}

expect rank([]) == 0
expect rank([[1, 2, 3], [4, 5, 6], [7, 8, 9]]) == 2
expect rank([[0, 2, 3], [4, 0, 6], [7, 8, 0], [1, 1, 1]]) == 3
