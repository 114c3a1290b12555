// Ordinary least squares, from sums that can be added up block by block.

// A column adds nothing if the earlier ones explain all but this fraction of it.
const redundancy = 1e-10

// Times are kept to the microsecond, so no fit is really closer than this, in seconds squared.
pub const least_error = 1e-13

// The sum of products of every two columns. The last column is the response.
pub type Products { cells: List<List<F64>> }

pub fn Products.new(width: Size) -> Products {
  Products { cells: List.filled(width, List.filled(width, 0.0)) }
}

pub fn Products.width(self) -> Size { @cells.size }

pub fn Products.add_row(edit self, row: [F64], weight: F64) {
  for i, edit sums in @cells {
    for j, edit sum in sums { sum += weight * row[i] * row[j] }
  }
}

pub fn Products.add(edit self, other: Products) {
  for i, edit sums in @cells {
    for j, edit sum in sums { sum += other.cells[i][j] }
  }
}

// Takes these amounts off the products of the response with the columns just before it.
pub fn Products.discount(edit self, amounts: [F64]) {
  response = @cells.size - 1
  for at, amount in amounts {
    column = response - amounts.size + at
    @cells[column][response] -= amount
    @cells[response][column] -= amount
  }
}

// `log_determinant` is that of the products of the columns that were used.
pub data Solution { coefficients: List<F64>, squared_error: F64, log_determinant: F64 }

// The first `controls` columns are only allowed for: they get no coefficient in the result, and may
// be redundant. Returns none if any other is redundant, since its effect can't be told apart.
pub fn Products.solve(self, controls: Size) -> Solution? {
  var cells = copy @cells, log_determinant = 0.0
  response = cells.size - 1
  for pivot in 0..response {
    if cells[pivot][pivot] <= redundancy * @cells[pivot][pivot] {
      if pivot < controls { continue }
      return none
    }

    log_determinant += cells[pivot][pivot].ln()
    eliminate(edit cells, pivot)
  }

  Solution {
    coefficients: cells[controls..response].map(row => row[response]),
    squared_error: cells[response][response],
    log_determinant,
  }
}

// One step of Gauss-Jordan elimination. Sums of products need no row swaps.
fn eliminate(edit cells: List<List<F64>>, pivot: Size) {
  scaled = cells[pivot].map(cell => cell / cells[pivot][pivot])
  for edit row in cells {
    factor = row[pivot]
    for j, edit cell in row { cell -= factor * scaled[j] }
  }

  cells[pivot] = scaled
}
