data Crate { item: Text, count: Int }

Crate is csv.Csv

test "a needed column can't appear twice, even with spaces around it or no rows" {
  text = each("item,count,count\nkale,1,1\n", "item,count, count\nkale,1,2\n", "item,count,item\t")
  expect decode<Crate>(text) fails csv.ParseError { line: 1, kind: :duplicate_column }
}

test "a missing column is named, though unused ones are repeated" {
  expect decode<Crate>("item,note,note\n") fails csv.RecordError { column: "count", line: 1, .. }
}

test "an unused cell may be of any length" {
  note = "x".repeat(2 << 20)
  expect decode<Crate>("item,count,note\nkale,1,{note}") == [Crate { item: "kale", count: 1 }]
}

test "a byte-order mark and CR LF are accepted, and a cell keeps its own line breaks" {
  expect decode<Crate>("\u{feff}item,count\r\n\r\n\"red\r\nkale\",1\r\n")
    == [Crate { item: "red\r\nkale", count: 1 }]
}

test "a row that's only partly blank is refused, with its line" {
  expect decode<Crate>("item,count,note\n,,\"two\nlines\"\nkale,,\n") fails csv.RecordError {
    column: "count",
    line: 4,
    ..,
  }
}

fn with_second_line(row: Str) -> List<Crate> { decode<Crate>("item,count,note\n{row}\nfigs,2,\n") }

test "invalid CSV is refused, with its line" {
  expect with_second_line("kale,1") fails csv.ParseError { line: 2, kind: :wrong_cell_count }
  expect with_second_line(`kale,1,6" pots`) fails csv.ParseError { line: 2, kind: :bare_quote }
  expect with_second_line(`kale,1,"`) fails csv.ParseError { line: 2, kind: :unclosed_quote }
}
