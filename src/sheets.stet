// Reads the engineer's CSV files as records.
import csv
import ./labels

// A mistake in a file. The message says where it is.
pub data Mistake { message: Text }

pub fn mistake_on(line: Int, problem: Str) -> Mistake {
  Mistake { message: "line {line}: {problem}" }
}

pub fn text_of(bytes: [u8]) -> Str {
  bytes.utf8() else {
    at = bytes.find_invalid_utf8() else panic("bytes that aren't UTF-8 go wrong somewhere")
    fail mistake_on(1 + bytes[..at].count(byte => byte == '\n'), "the text isn't UTF-8")
  }
}

pub data Row<T> { line: Int, record: T }

// Headings may be in any case and order, and columns that T doesn't have are ignored or refused.
pub fn read_rows<T: csv.Csv + Owned>(
  text: Str,
  optional_columns: [Str] = [],
  allows_other_columns: Bool = true,
) -> List<Row<T>> {
  options = csv.RecordOptions { allow_missing: optional_columns, trim_cells: true }
  var rows = List<Row<T>>()
  {
    var reader = csv.named_reader(text, ',')
    reader.rename_columns(name => labels.key_of(name))
    columns = csv.column_names<T>()
    for column in columns {
      if not reader.names.has(column) and not optional_columns.has(column) {
        fail Mistake { message: "the first line has no column called {column}" }
      }
    }

    if not allows_other_columns
        and reader.names.first_where(name => not columns.has(name)) is some(other) {
      fail mistake_on(reader.line, "there can't be a column called \"{other}\"")
    }

    while reader.next() {
      // A spreadsheet exports a row that was cleared as a line of commas.
      if reader.row.all(field => field.is_blank()) { continue }
      rows.push(Row { line: reader.line, record: reader.decode<T>(options) })
    }
  } catch e {
    match e {
      csv.ParseError(problem) => fail mistake_on(problem.line, "{problem.kind.message()}")
      csv.RecordError(problem) =>
        fail mistake_on(problem.line, "{problem.column} {problem.message}")
      Mistake(mistake) => fail mistake
    }
  }

  rows
}

// Fails at the first row whose key an earlier row has too. `describe` names what's repeated.
pub fn refuse_repeats<T, K: Key + Copy>(rows: [Row<T>], key: fn(T) -> K, describe: fn(T) -> Text) {
  claim succeeds == rows.all_distinct(row => key(row.record))

  var first_lines = Map<K, Int>()
  for at, row in rows {
    invariant every other: K {
      first_lines.has(other) == any done in rows[..at] { key(done.record) == other }
    }

    invariant rows[..at].all_distinct(done => key(done.record))

    row_key = key(row.record)
    if first_lines.get(row_key) is some(first_line) {
      fail mistake_on(row.line, "{describe(row.record)} is already on line {first_line}")
    }

    first_lines[row_key] = row.line
  }
}
