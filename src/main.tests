// These tests run the real main and the real Python, on a simulated machine.
import glue
import sim
import server/scenarios { CommandResult, run_command, start_command, write_file }

const lots_header = "lot,item,quantity,cost,salvage,price,sell_by\n"
const history_header = "item,price,days_left,sold\n"

// The model fits this as 10 a day at 1.99, 15 at 1.49, 17 at 1.29 and 21 at 0.99.
const kale_sales = "kale,1.99,3,10\n"
const kale = "K1,kale,35,1.00,0.50,2.10,2027-01-09\n"

const kale_rows = "K1,kale,2027-01-07,1.99,10,25,\nK1,kale,2027-01-08,1.99,10,15,\nK1,kale,2027-01-09,1.99,10,5,27.20\n"

const usual_arguments = "lots --history history --endings 99,49,29 --today 2027-01-07"

// Runs the command in a folder that has these two files, which are named lots and history.
fn run_on_files(
  lots_file: Str,
  history_file: Str,
  arguments: Str = usual_arguments,
) -> CommandResult {
  var ran: CommandResult? = none
  scenarios.run(
    main,
    autostart: false,
    files: [("lots", lots_file), ("history", history_file)],
    () => { ran = run_command(arguments) },
  )

  ran else panic("the command was run")
}

// Plans these rows of lots from January 7, with these rows of history.
fn run_on(rows: Str, sales: Str, options: Str = "", endings: Str = "99,49,29") -> CommandResult {
  arguments = "lots --history history --endings {endings} --today 2027-01-07 {options}"
  run_on_files(lots_header + rows, history_header + sales, arguments)
}

test "each lot gets a ladder, and a spreadsheet won't run its name" with scenarios {
  expect run_on(kale + "\"=2,b\",kale,12,1.00,1.60,1.99,2027-01-07\n", kale_sales)
    == CommandResult {
      stdout: report.header
        + kale_rows
        + `"'=2,b","kale","2027-01-07","1.99","10","2","11.10"`
        + "\n",
    }
}

const lettuce_sales = """
  lettuce,2.49,5,14
  lettuce,2.49,3,12
  lettuce,2.49,1,9
  lettuce,1.99,2,17
  lettuce,1.49,1,23
  lettuce,0.99,0,26

  """

test "a lot isn't dumped at a loss just to sell out" with scenarios {
  expect run_on("L-1,lettuce,34,0.90,0.25,2.49,2027-01-07\n", lettuce_sales)
    == CommandResult { stdout: report.header + "L-1,lettuce,2027-01-07,1.49,18,16,0.22\n" }
}

test "a lot sells out only where that returns the most" with scenarios {
  rows = """
    K-1,kale,60,0.80,0.20,1.99,2027-01-08
    K-2,kale,28,0.80,0.20,1.99,2027-01-08
    K-7,kale,30,0.80,0.20,1.99,2027-01-08

    """

  ladders = """
    K-1,kale,2027-01-07,1.49,15,45,
    K-1,kale,2027-01-08,1.49,15,30,2.70
    K-2,kale,2027-01-07,1.99,10,18,
    K-2,kale,2027-01-08,1.49,15,3,20.45
    K-7,kale,2027-01-07,1.49,15,15,
    K-7,kale,2027-01-08,1.49,15,0,20.70

    """

  expect run_on(rows, kale_sales) == CommandResult { stdout: report.header + ladders }
}

// At 1.99, 9 would sell and 10 go for salvage, which also returns 11.21.
test "of equal returns, the ladder that sells out wins" with scenarios {
  expect run_on("K-3,kale,19,0.40,0.09,1.99,2027-01-07\n", "kale,1.99,3,9\n", endings: "99")
    == CommandResult { stdout: report.header + "K-3,kale,2027-01-07,0.99,19,0,11.21\n" }
}

// Two weeks of 40 a day at 3.99, and two of `sold` a day at 3.49.
fn berry_sales(sold: Int) -> Text {
  "berries,3.99,2,40\n".repeat(14) + "berries,3.49,2,{sold}\n".repeat(14)
}

test "stock that sold best in its dearest weeks is still marked down" with scenarios {
  ladder = """
    B-1,berries,2027-01-07,3.29,36,264,
    B-1,berries,2027-01-08,3.29,36,228,
    B-1,berries,2027-01-09,3.29,36,192,151.32

    """

  expect run_on("B-1,berries,300,1.00,0.50,3.99,2027-01-09\n", berry_sales(20))
    == CommandResult { stdout: report.header + ladder }
}

test "stock whose history shows that a markdown helps only a little keeps its price"
    with scenarios {
  ladder = """
    B-2,berries,2027-01-07,3.99,39,261,
    B-2,berries,2027-01-08,3.99,39,222,
    B-2,berries,2027-01-09,3.99,39,183,258.33

    """

  expect run_on("B-2,berries,300,1.00,0.50,3.99,2027-01-09\n", berry_sales(41))
    == CommandResult { stdout: report.header + ladder }
}

test "a lot that can't be planned is reported, and the rest still are" with scenarios {
  rows = """
    A,kale,0,1.00,0.50,1.99,2027-01-09
    B,kale,5,1.00,0.50,1.99,2027-01-06
    C,kale,5,1.00,1.10,1.20,2027-01-09
    D,figs,5,1.00,0.50,1.99,2027-01-09

    """

  stderr = """
    markdown: lot A has no ladder: it has no units
    markdown: lot B has no ladder: its sell-by date has passed
    markdown: lot C has no ladder: no permitted price lies between its salvage value and its current price
    markdown: lot D has no ladder: its item has no sales history

    """

  expect run_on(rows + kale, kale_sales)
    == CommandResult { exit_code: 1, stdout: report.header + kale_rows, stderr }
}

test "a lot whose forecast fails is reported, and the rest still are planned" with scenarios {
  demand.Demand.forecast.answer_next(:failed(glue.LibraryError { message: "ValueError" }))
  expect run_on("A,kale,5,1.00,0.50,1.99,2027-01-09\n" + kale, kale_sales) == CommandResult {
    exit_code: 1,
    stdout: report.header + kale_rows,
    stderr: "markdown: lot A has no ladder: the demand model failed: ValueError\n",
  }
}

test "a date that's typed as a price is reported without troubling the model" with scenarios {
  expect run_on("A,kale,5,1.00,0.50,20270109,2027-01-09\n" + kale, kale_sales) == CommandResult {
    exit_code: 1,
    stdout: report.header + kale_rows,
    stderr: "markdown: lot A has no ladder: its price is too far above its salvage value to plan\n",
  }

  // Those are for the other lot's three days.
  expect demand.Demand.forecast.calls.size == 3
}

test "a lot with a mistyped year is reported without troubling the model" with scenarios {
  rows = """
    S-1,saffron,4,1.00,0.50,4.99,9999-12-31
    L-2,lettuce,34,0.90,0.25,9.99,2207-01-07
    K-4,kale,15,0.80,0.20,1.99,2027-01-08

    """

  expect run_on(rows, lettuce_sales + "saffron,4.99,3,0\n" + kale_sales) == CommandResult {
    exit_code: 1,
    stdout: report.header + "K-4,kale,2027-01-07,1.99,10,5,\nK-4,kale,2027-01-08,1.99,5,0,17.85\n",
    stderr: reported(["S-1", "L-2"], "its sell-by date is more than 365 days away"),
  }

  // Those are for the kale's two days.
  expect demand.Demand.forecast.calls.size == 2
}

test "a lot may be 365 days away but not 366, however soon it would sell out" with scenarios {
  rows = "K-5,kale,15,0.80,0.20,1.99,2028-01-08\nK-6,kale,15,0.80,0.20,1.99,2028-01-07\n"
  expect run_on(rows, kale_sales) == CommandResult {
    exit_code: 1,
    stdout: report.header + "K-6,kale,2027-01-07,1.99,10,5,\nK-6,kale,2027-01-08,1.99,5,0,17.85\n",
    stderr: reported(["K-5"], "its sell-by date is more than 365 days away"),
  }
}

test "a far-off date is reported after having no units, and before price or history"
    with scenarios {
  rows = """
    A,kale,0,1.00,0.50,1.99,2028-01-08
    B,kale,5,1.00,0.50,20270109,2028-01-08
    C,kale,5,1.00,1.10,1.20,2028-01-08
    D,figs,5,1.00,0.50,1.99,2028-01-08

    """

  stderr = reported(["A"], "it has no units")
    + reported(["B", "C", "D"], "its sell-by date is more than 365 days away")
  expect run_on(rows + kale, kale_sales)
    == CommandResult { exit_code: 1, stdout: report.header + kale_rows, stderr }
}

test "a model that can't be loaded stops the run before anything is printed" with scenarios {
  demand.Demand.load.answer_next(:failed(glue.LibraryError { message: "MemoryError" }))
  expect run_on(kale, kale_sales)
    == CommandResult { exit_code: 2, stderr: "markdown: the demand model failed: MemoryError\n" }
}

test "bad input stops the run before anything is printed" with scenarios {
  expect run_on(kale + kale, kale_sales)
    == CommandResult { exit_code: 2, stderr: "markdown: lots: lot K1 is listed twice\n" }

  (lots_file, history_file) = (lots_header + kale, history_header + kale_sales)
  expect run_on_files(lots_file, history_file, "missing --history history --endings 99")
    == CommandResult { exit_code: 2, stderr: "markdown: \"missing\": no such file or folder\n" }
  expect run_on_files(lots_file, history_file, "lots --history history --endings 100")
    == CommandResult {
      exit_code: 2,
      stderr: "markdown: --endings must be cents from 0 to 99, with commas between them (see --help)\n",
    }
}

test "a ladder starts on the store's date, and not UTC's" with scenarios {
  // At any moment, one of these zones has a different date from UTC.
  (setting, offset) = each(("TZ=EAST-13", 13h), ("TZ=WEST12", -12h))
  scenarios.run(
    main,
    autostart: false,
    settings: [setting],
    files: [("history", history_header + kale_sales)],
    () => {
      today = time.date(Clock.now() + offset)
      sell_by = today.plus_days(7) else panic("that's a date")
      write_file("lots", lots_header + "K1,kale,1,1.00,0.50,1.99,{sell_by}\n")
      expect run_command("lots --history history --endings 99")
        == CommandResult { stdout: report.header + "K1,kale,{today},1.99,1,0,0.99\n" }
    },
  )
}

test "output that can't be written is an error" with scenarios {
  scenarios.run(main, autostart: false, () => {
    write_file("lots", lots_header + kale)
    write_file("history", history_header + kale_sales)
    process = start_command(usual_arguments)
    process.close_output()
    expect process.wait_for_exit(1m) == 3
  })
}

fn kale_lot(quantity: Size, days_left: Int) -> Lot {
  sell_by = january_7().plus_days(days_left) else panic("that's a date")
  Lot { id: "K1", item: "kale", quantity, cost: 1.00, salvage: 0.50, price: 9.99, sell_by }
}

fn january_7() -> time.Date { time.Date.of(2027, 1, 7) else panic("that's a date") }

fn kale_history(days: Size) -> List<demand.Sale> {
  List.filled(days, demand.Sale { item: "kale", price: 9.99, days_left: 2, sold: 10 })
}

fn plan_alone(lot: Lot, max_bytes: Int) -> Ladder {
  plan_queue(lot.item, Queue.form([lot], [99, 49], january_7()).0, max_bytes).ladders[0]
}

test "a lot that outgrows its memory is given up, and the next one is planned" {
  sim.allow_panics(1)
  with forecasts.Loaded = forecasts.Cache(kale_history(1)) {
    expect plan_alone(kale_lot(5000, 300), max_bytes: 1 << 20) fails Stopped {
      reason: :memory,
      lot_count: 1,
    }

    expect plan_alone(kale_lot(15, 2), max_bytes: 1 << 20).steps.size == 2
  }
}

// Otherwise a crash, which makes the next forecast load the model, could cost a lot its ladder.
test "loading the model doesn't count toward a lot's memory" {
  with forecasts.Loaded = forecasts.Cache(kale_history(50_000)) {
    expect plan_alone(kale_lot(15, 2), max_bytes: 1 << 20).steps.size == 2
  }
}

test "two lots share the day's shoppers, and the fresher one waits its turn" with scenarios {
  rows = """
    K-1,kale,20,0.80,0.20,1.99,2027-01-08
    K-2,kale,20,0.80,0.20,1.99,2027-01-09

    """

  ladders = """
    K-1,kale,2027-01-07,1.99,10,10,
    K-1,kale,2027-01-08,1.49,10,0,18.80
    K-2,kale,2027-01-07,1.99,0,20,
    K-2,kale,2027-01-08,1.49,5,15,
    K-2,kale,2027-01-09,1.49,15,0,13.80

    """

  expect run_on(rows, kale_sales, "--shared-shelf")
    == CommandResult { stdout: report.header + ladders }
}

test "lots queue by date and print in input order, and the next starts the day after one expires"
    with scenarios {
  rows = """
    N-1,lettuce,40,0.90,0.25,2.49,2027-01-11
    K-3,kale,15,0.80,0.20,1.99,2027-01-08
    O-1,lettuce,30,0.90,0.25,2.49,2027-01-08

    """

  ladders = """
    N-1,lettuce,2027-01-07,2.49,0,40,
    N-1,lettuce,2027-01-08,2.49,0,40,
    N-1,lettuce,2027-01-09,2.49,12,28,
    N-1,lettuce,2027-01-10,1.99,16,12,
    N-1,lettuce,2027-01-11,1.99,12,0,49.60
    K-3,kale,2027-01-07,1.99,10,5,
    K-3,kale,2027-01-08,1.99,5,0,17.85
    O-1,lettuce,2027-01-07,1.99,16,14,
    O-1,lettuce,2027-01-08,1.99,12,2,29.22

    """

  expect run_on(rows, lettuce_sales + kale_sales, "--shared-shelf")
    == CommandResult { stdout: report.header + ladders }
}

test "several lots can sell in one day" with scenarios {
  rows = """
    K-4,kale,4,0.80,0.20,1.99,2027-01-08
    K-5,kale,3,0.80,0.20,1.99,2027-01-08
    K-6,kale,5,0.80,0.20,1.99,2027-01-08

    """

  ladders = """
    K-4,kale,2027-01-07,1.99,4,0,4.76
    K-5,kale,2027-01-07,1.99,3,0,3.57
    K-6,kale,2027-01-07,1.99,3,2,
    K-6,kale,2027-01-08,1.99,2,0,5.95

    """

  expect run_on(rows, kale_sales, "--shared-shelf")
    == CommandResult { stdout: report.header + ladders }
}

test "a lot returns less than it could if that's best for its item" with scenarios {
  rows = """
    K-7,kale,10,0.50,0.20,1.99,2027-01-07
    K-8,kale,5,0.50,0.20,1.99,2027-01-07
    K-9,kale,6,0.50,0.20,1.99,2027-01-07

    """

  ladders = """
    K-7,kale,2027-01-07,1.49,10,0,9.90
    K-8,kale,2027-01-07,1.49,5,0,4.95
    "K-9","kale","2027-01-07","1.99","0","6","-1.80"

    """

  expect run_on(rows, kale_sales, "--shared-shelf")
    == CommandResult { stdout: report.header + ladders }
}

test "a lot whose turn never comes has rows to its sell-by date" with scenarios {
  rows = """
    K-10,kale,40,0.50,0.20,1.99,2027-01-07
    K-11,kale,6,0.10,0.20,1.99,2027-01-07
    K-12,kale,8,0.80,0.20,1.99,2027-01-09

    """

  ladders = """
    K-10,kale,2027-01-07,1.49,15,25,7.35
    K-11,kale,2027-01-07,1.99,0,6,0.60
    K-12,kale,2027-01-07,1.99,0,8,
    K-12,kale,2027-01-08,1.99,8,0,9.52

    """

  expect run_on(rows, kale_sales, "--shared-shelf")
    == CommandResult { stdout: report.header + ladders }
}

test "a lot that can't be priced as low as a fresher one leaves the queue" with scenarios {
  rows = """
    K-13,kale,6,0.80,0.20,1.99,2027-01-08
    K-14,kale,5,0.80,1.60,1.99,2027-01-07
    K-15,kale,12,0.80,0.20,1.49,2027-01-09

    """

  ladders = """
    K-13,kale,2027-01-07,1.49,6,0,4.14
    K-15,kale,2027-01-07,1.49,9,3,
    K-15,kale,2027-01-08,1.49,3,0,8.28

    """

  stderr = """
    markdown: lot K-14 has no ladder: it can't be priced as low as a fresher lot of its item

    """

  expect run_on(rows, kale_sales, "--shared-shelf")
    == CommandResult { exit_code: 1, stdout: report.header + ladders, stderr }
}

test "a lot that's refused for its units or date affects no other" with scenarios {
  rows = """
    K-16,kale,30,0.80,0.20,1.99,2027-01-06
    K-17,kale,30,0.80,0.20,0.49,2028-01-08
    K-18,kale,0,0.80,0.20,0.49,2027-01-09
    K-19,kale,15,0.80,0.20,1.99,2027-01-08

    """

  ladders = """
    K-19,kale,2027-01-07,1.99,10,5,
    K-19,kale,2027-01-08,1.99,5,0,17.85

    """

  stderr = """
    markdown: lot K-16 has no ladder: its sell-by date has passed
    markdown: lot K-17 has no ladder: its sell-by date is more than 365 days away
    markdown: lot K-18 has no ladder: it has no units

    """

  expect run_on(rows, kale_sales, "--shared-shelf")
    == CommandResult { exit_code: 1, stdout: report.header + ladders, stderr }
}

test "of lots with one date, the cheaper sells first" with scenarios {
  rows = """
    K-20,kale,12,0.80,0.20,1.99,2027-01-08
    K-21,kale,8,0.50,0.20,0.99,2027-01-08

    """

  ladders = """
    K-20,kale,2027-01-07,1.99,2,10,
    K-20,kale,2027-01-08,1.99,10,0,14.28
    K-21,kale,2027-01-07,0.99,8,0,3.92

    """

  expect run_on(rows, kale_sales, "--shared-shelf")
    == CommandResult { stdout: report.header + ladders }
}

fn reported(ids: [Str], reason: Str) -> Text {
  ids.map(id => "markdown: lot {id} has no ladder: {reason}\n").join("")
}

const lettuce = "L-1,lettuce,34,0.90,0.25,2.49,2027-01-07\n"
const lettuce_rows = "L-1,lettuce,2027-01-07,1.49,18,16,0.22\n"

test "a fresher lot forces an older one down from the first day, though it's waiting"
    with scenarios {
  rows = """
    A,kale,15,0.80,0.20,1.99,2027-01-07
    B,kale,5,0.80,0.20,1.99,2027-01-08
    C,kale,5,0.80,0.20,1.35,2027-01-09

    """

  ladders = """
    A,kale,2027-01-07,1.29,15,0,7.35
    B,kale,2027-01-07,1.29,2,3,
    B,kale,2027-01-08,1.29,3,0,2.45
    C,kale,2027-01-07,1.29,0,5,
    C,kale,2027-01-08,1.29,5,0,2.45

    """

  expect run_on(rows, kale_sales, "--shared-shelf")
    == CommandResult { stdout: report.header + ladders }
}

test "being undercut is reported after the other reasons about price, and before history"
    with scenarios {
  rows = """
    A,figs,5,1.00,0.50,1.49,2027-01-09
    B,figs,5,1.00,1.60,1.99,2027-01-08
    C,figs,5,1.00,1.60,1.70,2027-01-08
    D,figs,5,1.00,0.50,1.99,2027-01-08

    """

  stderr = reported(["A"], "its item has no sales history")
    + reported(["B"], "it can't be priced as low as a fresher lot of its item")
    + reported(["C"], "no permitted price lies between its salvage value and its current price")
    + reported(["D"], "its item has no sales history")
  expect run_on(rows + lettuce, lettuce_sales + kale_sales, "--shared-shelf")
    == CommandResult { exit_code: 1, stdout: report.header + lettuce_rows, stderr }
}

test "if a forecast for any lot fails, its whole queue is reported, and other items carry on"
    with scenarios {
  // The front lot's forecast comes first.
  demand.Demand.forecast.answer_next(:ok(:units([5])))
  demand.Demand.forecast.answer_next(:failed(glue.LibraryError { message: "ValueError" }))
  rows = "A,kale,5,1.00,1.60,1.99,2027-01-09\n{lettuce}B,kale,5,1.00,1.60,1.99,2027-01-07\n"
  expect run_on(rows, lettuce_sales + kale_sales, "--shared-shelf") == CommandResult {
    exit_code: 1,
    stdout: report.header + lettuce_rows,
    stderr: reported(["A", "B"], "the demand model failed: ValueError"),
  }
}

test "lots that are too large to total are each reported, and other items carry on" with scenarios {
  rows = """
    A,kale,40000000000000000,0.00,0.00,1.99,2027-01-07
    B,kale,10000000000000000,0.00,0.00,1.99,2027-01-07

    """

  expect run_on(rows + lettuce, lettuce_sales + kale_sales, "--shared-shelf") == CommandResult {
    exit_code: 1,
    stdout: report.header + lettuce_rows,
    stderr: reported(["A", "B"], "its item's lots are too large to total"),
  }
}

test "the memory limit is for a queue's lots together" {
  sim.allow_panics(1)

  shelf = List.filled_by(30, number => Lot { ..kale_lot(100, 20), id: "K{number}" })
  with forecasts.Loaded = forecasts.Cache(kale_history(1)) {
    expect plan_alone(shelf[0], max_bytes: 1 << 20) succeeds
    expect plan_queue(
      "kale",
      Queue.form(shelf, [99, 49], january_7()).0,
      max_bytes: 1 << 20,
    ) fails Stopped { reason: :memory, lot_count: 30 }
  }
}

test "a lot that's alone in its queue gets the same ladder as without the option" with scenarios {
  rows = kale + lettuce + "K2,kale,5,1.00,1.10,1.20,2027-01-10\n"
  alone = run_on(rows, lettuce_sales + kale_sales)
  expect alone.stdout == report.header + kale_rows + lettuce_rows
  expect run_on(rows, lettuce_sales + kale_sales, "--shared-shelf") == alone
}

test "a lot that would hold its price is marked down on its sell-by date" with scenarios {
  rows = """
    A,kale,30,0.50,0.10,1.99,2027-01-09

    """

  ladders = """
    A,kale,2027-01-07,1.99,10,20,
    A,kale,2027-01-08,1.99,10,10,
    A,kale,2027-01-09,1.29,10,0,37.70

    """

  expect run_on(rows, kale_sales, "--last-day-off 30")
    == CommandResult { stdout: report.header + ladders }
}

test "a lot that sells out early needs no markdown, and one that's dated today gets it today"
    with scenarios {
  rows = """
    A,kale,20,0.50,0.10,1.99,2027-01-09
    B,kale,8,0.50,0.10,1.99,2027-01-07

    """

  ladders = """
    A,kale,2027-01-07,1.99,10,10,
    A,kale,2027-01-08,1.99,10,0,29.80
    B,kale,2027-01-07,1.29,8,0,6.32

    """

  expect run_on(rows, kale_sales, "--last-day-off 30")
    == CommandResult { stdout: report.header + ladders }
}

test "an earlier price is cut to sell out before a deep markdown" with scenarios {
  rows = """
    A,kale,25,0.50,0.10,1.99,2027-01-09

    """

  ladders = """
    A,kale,2027-01-07,1.99,10,15,
    A,kale,2027-01-08,1.49,15,0,29.75

    """

  expect run_on(rows, kale_sales, "--last-day-off 80")
    == CommandResult { stdout: report.header + ladders }
}

test "of equal returns under the promise, the ladder that keeps a higher price for longer wins"
    with scenarios {
  rows = """
    A,kale,25,0.50,0.10,1.99,2027-01-09

    """

  ladders = """
    A,kale,2027-01-07,1.99,10,15,
    A,kale,2027-01-08,1.99,10,5,
    A,kale,2027-01-09,0.49,5,0,29.75

    """

  expect run_on(rows, kale_sales, "--last-day-off 70")
    == CommandResult { stdout: report.header + ladders }
}

test "exactly that much off the current price is enough, and a fraction of a cent less isn't"
    with scenarios {
  rows = """
    A,kale,5,0.50,0.10,2.98,2027-01-07
    B,kale,5,0.50,0.10,2.97,2027-01-07

    """

  ladders = """
    A,kale,2027-01-07,1.49,5,0,4.95
    B,kale,2027-01-07,1.29,5,0,3.95

    """

  expect run_on(rows, kale_sales, "--last-day-off 50")
    == CommandResult { stdout: report.header + ladders }
}

test "each lot on a shared shelf keeps the promise on its own sell-by date" with scenarios {
  rows = """
    A,kale,20,0.50,0.10,1.99,2027-01-08
    B,kale,20,0.50,0.10,1.99,2027-01-10

    """

  ladders = """
    A,kale,2027-01-07,1.99,10,10,
    A,kale,2027-01-08,1.29,10,0,22.80
    B,kale,2027-01-07,1.99,0,20,
    B,kale,2027-01-08,1.99,0,20,
    B,kale,2027-01-09,1.99,10,10,
    B,kale,2027-01-10,1.29,10,0,22.80

    """

  expect run_on(rows, kale_sales, "--shared-shelf --last-day-off 30")
    == CommandResult { stdout: report.header + ladders }
}

test "a lot keeps the promise even if it's still waiting its turn" with scenarios {
  rows = """
    A,kale,40,0.20,0.10,1.99,2027-01-08
    B,kale,6,0.10,0.10,2.49,2027-01-08

    """

  ladders = """
    A,kale,2027-01-07,1.49,15,25,
    A,kale,2027-01-08,1.29,17,8,37.08
    B,kale,2027-01-07,2.49,0,6,
    B,kale,2027-01-08,1.49,0,6,0.00

    """

  expect run_on(rows, kale_sales, "--shared-shelf --last-day-off 30")
    == CommandResult { stdout: report.header + ladders }
}

test "a discount that isn't a whole number from 1 to 99 stops the run" with scenarios {
  (percent, problem) = each(
    ("100", "must be 1 to 99"),
    ("0", "must be 1 to 99"),
    ("-30", "must be 1 to 99"),
    ("30.5", "has to be an integer"),
    ("30%", "has to be an integer"),
    ("99999999999999999999", "is out of range"),
  )

  expect run_on(kale, kale_sales, "--last-day-off {percent}")
    == CommandResult { exit_code: 2, stderr: "markdown: --last-day-off {problem} (see --help)\n" }
}

test "the discount may be 1 or 99" with scenarios {
  (percent, row) = each((1, "29.49,1,0,29.49"), (99, "0.29,1,0,0.29"))
  expect run_on(
    "A,kale,1,0.00,0.00,29.99,2027-01-07\n",
    "kale,29.99,0,10\n",
    "--last-day-off {percent}",
  ) == CommandResult { stdout: "{report.header}A,kale,2027-01-07,{row}\n" }
}

fn not_30_off(id: Str) -> Text {
  "markdown: lot {id} can't be 30% off on its sell-by date, so it's as low as the store's rules allow\n"
}

// The promise allows 1.39. That's above B's salvage, but has no permitted ending.
test "salvage outranks the promise, and a lot that can't keep it is named" with scenarios {
  rows = """
    A,kale,8,0.50,1.40,1.99,2027-01-07
    B,kale,8,0.50,1.30,1.99,2027-01-07
    C,kale,8,0.50,1.29,1.99,2027-01-07
    D,kale,40,0.50,1.40,1.99,2027-01-08

    """

  ladders = """
    A,kale,2027-01-07,1.49,8,0,7.92
    B,kale,2027-01-07,1.49,8,0,7.92
    C,kale,2027-01-07,1.29,8,0,6.32
    D,kale,2027-01-07,1.99,10,30,
    D,kale,2027-01-08,1.49,15,15,43.25

    """

  expect run_on(rows, kale_sales, "--last-day-off 30") == CommandResult {
    stdout: report.header + ladders,
    stderr: not_30_off("A") + not_30_off("B") + not_30_off("D"),
  }
}

test "a lot isn't given away to keep the promise" with scenarios {
  rows = """
    A,kale,8,0.10,0.00,0.29,2027-01-07

    """

  ladders = """
    A,kale,2027-01-07,0.29,8,0,1.52

    """

  expect run_on(rows, kale_sales, "--last-day-off 30")
    == CommandResult { stdout: report.header + ladders, stderr: not_30_off("A") }
}

test "a lot that can't go low enough sells out early if it can, though that returns less"
    with scenarios {
  rows = """
    A,kale,15,0.50,1.40,1.99,2027-01-08

    """

  ladders = """
    A,kale,2027-01-07,1.49,15,0,14.85

    """

  expect run_on(rows, kale_sales, "--last-day-off 30")
    == CommandResult { stdout: report.header + ladders }
}

test "a lot isn't made cheaper than one ahead to keep the promise, and both are named"
    with scenarios {
  rows = """
    A,kale,40,0.50,1.40,1.99,2027-01-07
    B,kale,6,0.10,0.10,1.99,2027-01-07
    C,kale,6,0.10,0.10,2.49,2027-01-07

    """

  ladders = """
    A,kale,2027-01-07,1.49,15,25,37.35
    B,kale,2027-01-07,1.49,0,6,0.00
    C,kale,2027-01-07,1.49,0,6,0.00

    """

  expect run_on(rows, kale_sales, "--shared-shelf --last-day-off 30")
    == CommandResult { stdout: report.header + ladders, stderr: not_30_off("A") + not_30_off("B") }
}

test "a lot that can't go low enough holds up no other once it has sold out" with scenarios {
  rows = """
    A,kale,10,0.50,1.40,1.99,2027-01-08
    B,kale,6,0.10,0.10,1.99,2027-01-08

    """

  ladders = """
    A,kale,2027-01-07,1.99,10,0,14.90
    B,kale,2027-01-07,1.99,0,6,
    B,kale,2027-01-08,1.29,6,0,7.14

    """

  expect run_on(rows, kale_sales, "--shared-shelf --last-day-off 30")
    == CommandResult { stdout: report.header + ladders }
}

// A year of busy weekends, which never saw a lot in its last week.
fn weekly_kale_sales() -> Text {
  week = ["13,20", "12,20", "11,20", "10,20", "9,20", "8,30", "7,30"]
  week.map(day => "kale,2.49,{day}\n").join("").repeat(52)
}

test "a lot that's older than any in the history is still marked down" with scenarios {
  expect run_on("A,kale,300,0.90,0.25,2.49,2027-01-07\n", weekly_kale_sales()) == CommandResult {
    stdout: report.header + `"A","kale","2027-01-07","1.99","38","262","-128.88"` + "\n",
  }
}

test "lots that are older than any in the history share a shelf and keep the promise"
    with scenarios {
  rows = """
    A,kale,70,0.90,0.25,2.49,2027-01-08
    B,kale,100,0.90,0.25,2.49,2027-01-09

    """

  ladders = """
    A,kale,2027-01-07,1.99,38,32,
    A,kale,2027-01-08,1.49,32,0,60.30
    B,kale,2027-01-07,2.49,0,100,
    B,kale,2027-01-08,1.49,19,81,
    B,kale,2027-01-09,1.49,51,30,21.80

    """

  expect run_on(rows, weekly_kale_sales(), "--shared-shelf --last-day-off 30")
    == CommandResult { stdout: report.header + ladders }
}

test "a busy season at a slightly lower price doesn't make a markdown sell everything"
    with scenarios {
  sales = "berries,3.99,1,20\n".repeat(270) + "berries,3.79,1,60\n".repeat(90)
  rows = """
    A,berries,1000,2.00,0.50,3.99,2027-01-07
    B,berries,5,2.00,0.50,4.99,2027-01-07

    """

  ladders = """
    "A","berries","2027-01-07","2.29","132","868","-1263.72"
    B,berries,2027-01-07,4.99,5,0,14.95

    """

  expect run_on(rows, sales) == CommandResult { stdout: report.header + ladders }
}

fn left_out(item: Str, price: prices.Money) -> Text {
  "markdown: a row of history for {item} at {price} is left out, since that's 10 or more times its item's median price\n"
}

test "a row of history with a mistyped price is named and left out" with scenarios {
  sales = "kale,2.49,2,10\n".repeat(180) + "kale,1.49,2,30\n".repeat(180) + "kale,249.00,2,10\n"
  ladder = """
    A,kale,2027-01-07,1.49,30,90,
    A,kale,2027-01-08,1.49,30,60,
    A,kale,2027-01-09,1.49,30,30,
    A,kale,2027-01-10,1.49,30,0,70.80

    """

  expect run_on("A,kale,120,0.90,0.25,2.49,2027-01-10\n", sales)
    == CommandResult { stdout: report.header + ladder, stderr: left_out("kale", 249.00) }
}

test "exactly 10 times the lower of two middle prices is left out, and a cent less isn't"
    with scenarios {
  sales = "kale,19.90,3,10\nkale,1.99,3,10\nyuzu,1.99,3,10\nyuzu,19.89,3,10\n"
  rows = "A,kale,20,0.90,0.25,1.99,2027-01-07\nB,yuzu,4,5.00,1.00,19.49,2027-01-07\n"
  ladders = "A,kale,2027-01-07,1.49,15,5,5.60\nB,yuzu,2027-01-07,19.49,4,0,57.96\n"
  expect run_on(rows, sales)
    == CommandResult { stdout: report.header + ladders, stderr: left_out("kale", 19.90) }
}

type Produce = kale | figs

// There are few prices, so that ties and exact multiples are common.
type Row { item: Produce, price: PriceIndex, days_left: Age, sold: Sold }
type PriceIndex = Int where 0 <= it < 7
type Age = Int where 0 <= it <= 5
type Sold = Int where 0 <= it <= 40

const typed_prices: List<prices.Money> = [0.19, 1.49, 1.99, 14.90, 19.89, 19.90, 199.00]

fn Row.cents(self) -> Int { typed_prices[@price].units }

fn as_sales(rows: [Row]) -> Text {
  rows.map(row => "{row.item.name},{typed_prices[row.price]},{row.days_left},{row.sold}\n").join("")
}

// The lower median is at most a tenth of this price just when half or more of the prices are.
fn Row.is_wild(self, rows: [Row]) -> Bool {
  same_item = rows.filter(row => row.item == @item)
  2 * same_item.count(row => 10 * row.cents() <= @cents()) >= same_item.size
}

fn wild_warnings(rows: [Row]) -> Text {
  rows
    .filter(row => row.is_wild(rows))
    .map(row => left_out(row.item.name, typed_prices[row.price]))
    .join("")
}

test "each wild price in any history is named, and the model is given just the other rows" (
  rows: List<Row>,
) with scenarios {
  kept = rows.filter(row => not row.is_wild(rows))
  expect run_on("", as_sales(rows))
    == CommandResult { stdout: report.header, stderr: wild_warnings(rows) }

  expect demand.Demand.load.calls.map(call => call.args.history)
    == [demand.parse_history(history_header + as_sales(kept))]
}

test "the lots of an item that never sold are reported, and other items carry on" with scenarios {
  rows = """
    A,figs,20,1.00,0.10,3.49,2027-01-09
    B,kale,20,0.90,0.25,1.99,2027-01-08
    C,figs,5,1.00,0.10,3.49,2027-01-08

    """

  expect run_on(rows, "figs,3.49,2,0\n" + kale_sales) == CommandResult {
    exit_code: 1,
    stdout: report.header + "B,kale,2027-01-07,1.99,10,10,\nB,kale,2027-01-08,1.99,10,0,21.80\n",
    stderr: reported(["A", "C"], "its item has never sold"),
  }
}

test "never having sold is the last reason, and a sale that's left out doesn't count"
    with scenarios {
  rows = """
    A,figs,0,1.00,0.50,1.99,2027-01-09
    B,figs,5,1.00,0.50,1.99,2027-01-06
    C,figs,5,1.00,1.60,1.70,2027-01-08
    D,figs,5,1.00,1.60,1.99,2027-01-08
    E,figs,5,1.00,0.50,1.49,2027-01-09

    """

  stderr = left_out("figs", 349.00)
    + reported(["A"], "it has no units")
    + reported(["B"], "its sell-by date has passed")
    + reported(["C"], "no permitted price lies between its salvage value and its current price")
    + reported(["D"], "it can't be priced as low as a fresher lot of its item")
    + reported(["E"], "its item has never sold")
  expect run_on(rows, "figs,3.49,2,0\nfigs,349,2,7\n", "--shared-shelf")
    == CommandResult { exit_code: 1, stdout: report.header, stderr }
}

type FewSold = Int where 0 <= it <= 1

test "with any options, lots are planned just when their item's kept rows show a sale" (
  days: List<(PriceIndex, FewSold)>,
  is_shared: Bool,
  is_promised: Bool,
) with scenarios {
  rows = days.map(((price, sold)) => Row { item: :figs, price, days_left: 2, sold })
  kept = rows.filter(row => not row.is_wild(rows))
  options = (if is_shared { " --shared-shelf" } else { "" })
    + (if is_promised { " --last-day-off 30" } else { "" })
  figs = "A,figs,20,0.00,0.10,3.49,2027-01-09\nB,figs,5,0.00,0.10,3.49,2027-01-08\n"
  ran = run_on(figs, as_sales(rows), options)
  if kept.any(row => row.sold > 0) {
    expect ran.exit_code == 0 and ran.stderr == wild_warnings(rows)
    expect ran.stdout.contains("\nA,figs,") and ran.stdout.contains("\nB,figs,")
  } else {
    reason = if rows.is_empty() {
      "its item has no sales history"
    } else {
      "its item has never sold"
    }

    stderr = wild_warnings(rows) + reported(["A", "B"], reason)
    expect ran == CommandResult { exit_code: 1, stdout: report.header, stderr }
  }
}

test "unused columns may have the same name" with scenarios {
  lots_file = """
    lot,item,quantity,cost,salvage,price,sell_by,note,note
    A,kale,20,0.90,0.25,1.99,2027-01-08,a,b

    """

  history_file = "note,item,price,note,days_left,sold\na,kale,1.99,b,3,10\n"
  ladder = "A,kale,2027-01-07,1.99,10,10,\nA,kale,2027-01-08,1.99,10,0,21.80\n"
  expect run_on_files(lots_file, history_file) == CommandResult { stdout: report.header + ladder }
}

test "a needed column that appears twice stops the run, and its file is named" with scenarios {
  lots_file = """
    lot,item,quantity,cost,salvage,price,sell_by,price
    A,kale,20,0.90,0.25,1.99,2027-01-08,1.49

    """

  history_file = "item,price,days_left,sold,sold\nkale,1.99,3,10,10\n"
  problem = `"two columns have the same name, on line 1"`
  expect run_on_files(lots_file, history_header + kale_sales)
    == CommandResult { exit_code: 2, stderr: "markdown: lots: {problem}\n" }
  expect run_on_files(lots_header + kale, history_file)
    == CommandResult { exit_code: 2, stderr: "markdown: history: {problem}\n" }
}

type Unused { at: Position, cells: [OddCell; 4] }
type Position = Int where 0 <= it <= 12
type OddCell = Int where 0 <= it < 8

const odd_cells: List<Text> = ["note", " note", "", " ", "id", "Price", "\"a,\n\"\"b\"\"\"", "-1"]

// Each of the four `lines` gets a cell for each column, and the first is the header.
fn with_columns(lines: Str, columns: [Unused]) -> Text {
  var rows = lines.lines().map(line => line.split(',').map(cell => "{cell}"))
  for column in columns {
    for number, edit row in rows {
      row.insert(min(column.at, row.size), odd_cells[column.cells[number]])
    }
  }

  rows.map(row => row.join(",") + "\n").join("")
}

// A spreadsheet saves a blank row as commas, and may have a note beside it.
test "no unused columns change what's read from either file" (columns: List<Unused>) {
  department = lots_header + kale + ",,,,,,\n" + lettuce
  expect lots.parse(with_columns(department, columns)) == lots.parse(department)

  sales = history_header + kale_sales + ",,,\nfigs,3.49,2,0\n"
  expect demand.parse_history(with_columns(sales, columns)) == demand.parse_history(sales)
}
