type Column = Int where 0 <= it < 6
type Small = Int where -9 <= it <= 9

fn row_of(entries: [(Int, F64)]) -> Row {
  Row { entries: entries.map(((column, value)) => Entry { column, value }) }
}

test "solving undoes multiplying, whether a row came first or was added later" (
  drawn: List<List<(Column, Small)>>,
  wanted: [Small; 6],
) {
  rows = drawn.map(entries => row_of(entries.map(((column, value)) => (Int(column), F64(value)))))
  x = wanted.map(value => F64(value))
  var b = x.map(value => 4.0 * value)
  for row in rows {
    for entry in row.entries { b[entry.column] += entry.value * row.dot(x) }
  }

  var factor = Factor(6, rows[..rows.size / 2], damping: 2.0)
  for row in rows[rows.size / 2..] { factor.add_row(row) }
  for i, value in factor.solve(b) { expect (value - x[i]).abs() < 1e-9 }
}

test "a soft spring isn't lost beside one that's 1e20 times as stiff" {
  factor = Factor(2, [row_of([(0, 1e10), (1, -1e10)]), row_of([(0, 1.0)])])
  for value in factor.solve([0.0, 3.0]) { expect (value - 3.0).abs() < 1e-12 }
}

test "a matrix may have no columns" { expect Factor(0, [row_of([])]).solve([]).is_empty() }
