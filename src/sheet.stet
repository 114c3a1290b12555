// Reads the rows of a CSV file, and says on which line anything is wrong.
import csv

pub data BadInput { message: Text }

pub data Row<T> { line: Int, cells: T }

pub fn Row.problem(self, message: Str) -> BadInput {
  BadInput { message: "{message}, on line {@line}" }
}

// Columns are found by name, in any order and case. Those in `optional` may be left out.
pub fn rows<T: csv.Csv + Owned>(text: Str, optional: [Str] = []) -> List<Row<T>> {
  options = csv.RecordOptions { allow_missing: optional, trim_cells: true }
  var found = List<Row<T>>()
  header = {
    var reader = csv.named_reader(text, ',')
    reader.rename_columns(name => name.trim().lower_ascii())
    while reader.next() {
      if reader.row.all(cell => cell.is_blank()) { continue }
      found.push(Row { line: reader.line, cells: reader.decode<T>(options) })
    }

    copy reader.names
  } catch e {
    fail BadInput { message: "{e}" }
  }

  // Reading a row checks the header, but a lone line may be a row that was taken for one.
  for column in csv.column_names<T>() {
    if not header.is_empty() and not header.has(column) and not optional.has(column) {
      fail BadInput { message: "{column}: there's no column with this name in the header" }
    }
  }

  found
}

// Rounds a number from a file to the places that its type keeps. Returns none if it's too large.
pub fn rounded<D: Decimal>(number: F64) -> D? { D.from_float(number, :half_even) }
