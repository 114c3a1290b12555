import math
import random

fn solved(rows: [List<F64>], controls: Size) -> Solution? {
  var products = Products.new(rows[0].size)
  for row in rows { products.add_row(row, weight: 1.0) }
  products.solve(controls)
}

test "a line through four points, worked by hand" {
  rows: List<List<F64>> = [[1.0, 1.0, 6.0], [1.0, 2.0, 5.0], [1.0, 3.0, 7.0], [1.0, 4.0, 10.0]]
  solution = solved(rows, controls: 0) else panic("x varies")
  expect solution.coefficients.map(found => found.round_to(9)) == [3.5, 1.4]
  expect solution.squared_error.is_near(4.2, 1e-9)
}

test "a redundant control is ignored, but a redundant predictor has no answer" {
  rows: List<List<F64>> = [[1.0, 0.1, 1.0, 6.0], [1.0, 0.1, 2.0, 8.0], [1.0, 0.1, 3.0, 10.0]]
  solution = solved(rows, controls: 2) else panic("x varies")
  expect solution.coefficients.map(found => found.round_to(9)) == [2.0]
  expect solved(rows, controls: 1) is none
}

test "what's left over is uncorrelated with every column" (seed: u32) {
  var rng = random.new(seed)
  rows = List.filled_by(30, _ => List.filled_by(5, _ => rng.normal()))
  solution = solved(rows, controls: 0) else panic("random columns are independent")
  errors = rows.map(row => row[4] - math.dot(row[..4], solution.coefficients))
  for column in 0..4 {
    expect math.dot(errors, rows.map(row => row[column])).is_near(0.0, 1e-9)
  }

  expect math.dot(errors, errors).is_near(solution.squared_error, 1e-9)
}
