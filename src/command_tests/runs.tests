// The tests in this folder run the real main and the real Python, on a simulated machine. This file
// has what they share.
import server/scenarios { CommandResult, run_command }
import ../main

pub const lots_header = "lot,item,quantity,cost,salvage,price,sell_by\n"
pub const history_header = "item,price,days_left,sold\n"

pub const usual_arguments = "lots --history history --endings 99,49,29 --today 2027-01-07"

// Runs the command in a folder that has these two files, which are named lots and history.
pub fn run_on_files(
  lots_file: Str,
  history_file: Str,
  arguments: Str = usual_arguments,
) -> CommandResult {
  var ran: CommandResult? = none
  scenarios.run(
    main.main,
    autostart: false,
    files: [("lots", lots_file), ("history", history_file)],
    () => { ran = run_command(arguments) },
  )

  ran else panic("the command was run")
}

// Plans these rows of lots from January 7, with these rows of history.
pub fn run_on(
  rows: Str,
  sales: Str,
  options: Str = "",
  endings: Str = "99,49,29",
) -> CommandResult {
  arguments = "lots --history history --endings {endings} --today 2027-01-07 {options}"
  run_on_files(lots_header + rows, history_header + sales, arguments)
}

// What standard error says of lots that get no ladder.
pub fn reported(ids: [Str], reason: Str) -> Text {
  ids.map(id => "markdown: lot {id} has no ladder: {reason}\n").join("")
}

// The model fits this as 10 a day at 1.99, 15 at 1.49, 17 at 1.29 and 21 at 0.99.
pub const kale_sales = "kale,1.99,3,10\n"

pub const lettuce_sales = """
  lettuce,2.49,5,14
  lettuce,2.49,3,12
  lettuce,2.49,1,9
  lettuce,1.99,2,17
  lettuce,1.49,1,23
  lettuce,0.99,0,26

  """

// A lot of each item, and the rows of its ladder.
pub const kale = "K1,kale,35,1.00,0.50,2.10,2027-01-09\n"

pub const kale_rows = "K1,kale,2027-01-07,1.99,10,25,\nK1,kale,2027-01-08,1.99,10,15,\nK1,kale,2027-01-09,1.99,10,5,27.20\n"

pub const lettuce = "L-1,lettuce,34,0.90,0.25,2.49,2027-01-07\n"
pub const lettuce_rows = "L-1,lettuce,2027-01-07,1.49,18,16,0.22\n"
