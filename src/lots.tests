import ./samples { january }

const header = "lot,item,quantity,cost,salvage,price,sell_by\n"

fn bad_column(row: Str) -> Text? {
  _ = parse(header + row) catch csv.RecordError { column, line: 2, .. } { return column }
  none
}

test "columns are found by name, cells are trimmed and other columns are ignored" {
  [lot] = parse(
    "aisle,sell_by,price,salvage,cost,quantity,item,lot\n4,2027-01-09,2.49,0.3,1, 40, kale ,K1\n"
  ) else panic("there's one lot")

  sell_by = january(9)
  expect lot
    == Lot { id: "K1", item: "kale", quantity: 40, cost: 1.00, salvage: 0.30, price: 2.49, sell_by }
}

test "a department may have no lots" { expect parse(header).is_empty() }

test "a file without the columns is refused, even if it has no rows" {
  expect parse("") fails csv.RecordError { column: "lot", .. }
  expect parse("lot,item\n") fails csv.RecordError { column: "quantity", .. }
}

test "a bad cell is refused, with its line and column" {
  expect bad_column("K1,kale,-1,1.00,0.30,2.49,2027-01-09") == "quantity"
  expect bad_column("K1,kale,40,1.00,-0.30,2.49,2027-01-09") == "salvage"
  expect bad_column("K1,kale,40,1.00,0.30,2.495,2027-01-09") == "price"
  expect bad_column("K1,kale,40,1.00,0.30,2.49,2027-02-30") == "sell_by"
  expect bad_column("K1, ,40,1.00,0.30,2.49,2027-01-09") == "item"
}

test "a lot that's listed twice is refused" {
  row = "K1,kale,40,1.00,0.30,2.49,2027-01-09\n"
  expect parse(header + row + row) fails InvalidLot.repeated("K1")
}

test "a lot whose totals would overflow is refused" {
  expect parse(
    header + "K1,kale,50000000000000000,1.00,0.30,2.49,2027-01-09"
  ) fails InvalidLot.too_valuable("K1")
}
