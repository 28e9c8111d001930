// Solves AᵀA x = b, where A is a sparse matrix that's given by its rows.
//
// A stiffness matrix has that form, with a row for each way that each member can deform. Forming
// AᵀA would round away a soft member that's beside a very stiff one, and half the digits that tell
// a mechanism from a slender frame. So the rows are rotated straight into a triangle R for which
// RᵀR = AᵀA (a QR factorization by Givens rotations).
import math

internal data Entry { column: Size, value: F64 }

// The entries of a row that may not be zero.
internal data Row { entries: List<Entry> }

// Each row of R is stored from its diagonal to its last entry, so the work and the memory depend on
// how far apart the columns within a row of A are.
internal type Factor { rows: List<List<F64>> }

// Factors AᵀA + damping² I.
internal fn Factor.new(size: Size, rows: [Row], damping: F64 = 0.0) -> Factor {
  var factor = Factor { rows: List.filled(size, [damping]) }

  // In this order, a row is used up within a band's width of where it begins.
  for row in rows.sorted_by(row => row.first_column() else size) { factor.add_row(row) }

  factor
}

// Adds a row to A.
internal fn Factor.add_row(edit self, row: Row) {
  first = row.first_column() else return
  var rest = List<F64>()
  for entry in row.entries {
    rest.grow_to(entry.column - first + 1, 0.0)
    rest[entry.column - first] += entry.value
  }

  var done = 0
  while done < rest.size {
    if rest[done] != 0.0 {
      edit upper = @rows[first + done]
      upper.grow_to(rest.size - done, 0.0)
      rest.grow_to(done + upper.size, 0.0)
      rotate(edit upper, edit rest[done..])
    }

    done += 1
  }
}

// Mixes two rows so that the lower one begins with a zero.
fn rotate(edit upper: [F64], edit lower: [F64]) {
  require upper.size == lower.size, upper.size > 0

  radius = upper[0].hypot(lower[0])
  cos = upper[0] / radius
  sin = lower[0] / radius
  for i in 0..upper.size {
    (above, below) = (upper[i], lower[i])
    upper[i] = cos * above + sin * below
    lower[i] = cos * below - sin * above
  }
}

// Returns x for the given b. If the matrix is singular, x has values that are huge or not finite.
internal fn Factor.solve(self, take values: List<F64>) -> List<F64> {
  require values.size == @rows.size

  for i, row in @rows {
    solved = values[i] / row[0]
    values[i] = solved
    for offset in 1..row.size { values[i + offset] -= row[offset] * solved }
  }

  for i, row in reverse @rows {
    values[i] = (values[i] - math.dot(row[1..], values[i + 1..i + row.size])) / row[0]
  }

  values
}

// The time that a solution takes goes by this.
internal fn Factor.entry_count(self) -> Int { @rows.sum(row => row.size) }

// The factor for just these columns, which no row of A may share with any others.
internal fn Factor.block(self, from: Size, to: Size) -> Factor { Factor { rows: @rows[from..to] } }

internal fn Row.first_column(self) -> Size? { @entries.map(entry => entry.column).min() }

internal fn Row.dot(self, values: [F64]) -> F64 {
  math.sum_of(@entries, entry => entry.value * values[entry.column])
}
