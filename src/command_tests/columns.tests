// How the two files' columns are found, and that the unused ones change nothing.
import server/scenarios { CommandResult }
import ../demand
import ../lots
import ../report
import ./runs { history_header, kale, kale_sales, lettuce, lots_header, run_on_files }

type Unused { at: Position, cells: [OddCell; 4] }
type Position = Int where 0 <= it <= 12
type OddCell = Int where 0 <= it < 8

const odd_cells: List<Text> = ["note", " note", "", " ", "id", "Price", "\"a,\n\"\"b\"\"\"", "-1"]

// Each of the four `lines` gets a cell for each column, and the first is the header.
fn with_columns(lines: Str, columns: [Unused]) -> Text {
  var rows = lines.lines().map(line => line.split(',').map(cell => "{cell}"))
  for column in columns {
    for number, edit row in rows {
      row.insert(min(column.at, row.size), odd_cells[column.cells[number]])
    }
  }

  rows.map(row => row.join(",") + "\n").join("")
}

test "a spreadsheet's file is read, with its own order of columns and a note beside a blank row"
    with scenarios {
  lots_file = "note,sell_by,price,salvage,cost,quantity,item,lot\r\n"
    + ",2027-01-08,1.99,0.10,0.50,12, kale ,=A1\r\n"
    + "back room,,,,,,,\r\n"
    + ",2027-01-08,1.99,0.10,0.50,3,kale,B\r\n"
  ladders = """
    "'=A1","kale","2027-01-07","1.99","10","2",""
    "'=A1","kale","2027-01-08","1.99","2","0","17.88"
    B,kale,2027-01-07,1.99,3,0,4.47

    """

  expect run_on_files(lots_file, history_header + kale_sales)
    == CommandResult { stdout: report.header + ladders }
}

test "unused columns may have the same name" with scenarios {
  lots_file = """
    lot,item,quantity,cost,salvage,price,sell_by,note,note
    A,kale,20,0.90,0.25,1.99,2027-01-08,a,b

    """

  history_file = "note,item,price,note,days_left,sold\na,kale,1.99,b,3,10\n"
  ladder = "A,kale,2027-01-07,1.99,10,10,\nA,kale,2027-01-08,1.99,10,0,21.80\n"
  expect run_on_files(lots_file, history_file) == CommandResult { stdout: report.header + ladder }
}

test "a needed column that appears twice stops the run, and its file is named" with scenarios {
  lots_file = """
    lot,item,quantity,cost,salvage,price,sell_by,price
    A,kale,20,0.90,0.25,1.99,2027-01-08,1.49

    """

  history_file = "item,price,days_left,sold,sold\nkale,1.99,3,10,10\n"
  problem = `"two columns have the same name, on line 1"`
  expect run_on_files(lots_file, history_header + kale_sales)
    == CommandResult { exit_code: 2, stderr: "markdown: lots: {problem}\n" }
  expect run_on_files(lots_header + kale, history_file)
    == CommandResult { exit_code: 2, stderr: "markdown: history: {problem}\n" }
}

// A spreadsheet saves a blank row as commas, and may have a note beside it.
test "no unused columns change what's read from either file" (columns: List<Unused>) {
  department = lots_header + kale + ",,,,,,\n" + lettuce
  expect lots.parse(with_columns(department, columns)) == lots.parse(department)

  sales = history_header + kale_sales + ",,,\nfigs,3.49,2,0\n"
  expect demand.parse_history(with_columns(sales, columns)) == demand.parse_history(sales)
}
