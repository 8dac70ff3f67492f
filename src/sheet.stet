// Reads a spreadsheet's rows as records, as if it only had the columns that they need.
//
// `csv.decode` would refuse two unused columns of one name, or a note beside a blank row.
import csv

const padding = ascii_set(" \t")

pub fn decode<T: csv.Csv + Owned>(text: Str) -> List<T> {
  names = csv.column_names<T>()
  needed = find_columns(text, names)
  trimmed = csv.RecordOptions { trim_cells: true }
  options = csv.Options {
    header_rules: csv.HeaderRules { duplicate_names: :first },
    max_row_bytes: Size.largest(),
  }

  // This fails, and says which column is missing.
  if needed.size < names.size { return csv.decode_with<T>(text, options, records: trimmed) }

  var reader = csv.named_line_reader_with(options), records = List<T>(), rest = text.bytes
  while not rest.is_empty() {
    line = rest.first_items(rest.find_or_end('\n') + 1)
    rest = rest[line.size..]
    match reader.add_line(line) {
      :row => if needed.any(column => not reader.row[column].is_empty()) {
        records.push(reader.decode<T>(trimmed))
      }
      :need_input => {}
      :invalid(kind) => fail csv.ParseError { line: Size(reader.error_line()), kind }
    }
  }

  if reader.end() is :invalid(kind) {
    fail csv.ParseError { line: Size(reader.error_line()), kind }
  }

  records
}

// Returns the position of each of these names that's in the header. None may be there twice.
fn find_columns(text: Str, names: [Text]) -> List<Size> {
  var header = csv.reader(text, ',')
  if not header.next() { return [] }

  headings = header.row.map(cell => cell.trim_chars(padding))
  if names.any(name => headings.count(heading => heading == name) > 1) {
    fail csv.ParseError { line: header.line, kind: :duplicate_column }
  }

  names.filter_map(name => headings.find(name))
}
