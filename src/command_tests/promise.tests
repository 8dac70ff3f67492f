// The markdown that --last-day-off promises, and then the lots that can't keep that promise.
import server/scenarios { CommandResult }
import ../report
import ./runs { kale_sales, run_on }

fn not_30_off(id: Str) -> Text {
  "markdown: lot {id} can't be 30% off on its sell-by date, so it's as low as the store's rules allow\n"
}

test "a lot that would hold its price is marked down on its sell-by date" with scenarios {
  rows = """
    A,kale,30,0.50,0.10,1.99,2027-01-09

    """

  ladders = """
    A,kale,2027-01-07,1.99,10,20,
    A,kale,2027-01-08,1.99,10,10,
    A,kale,2027-01-09,1.29,10,0,37.70

    """

  expect run_on(rows, kale_sales, "--last-day-off 30")
    == CommandResult { stdout: report.header + ladders }
}

test "a lot that sells out early needs no markdown, and one that's dated today gets it today"
    with scenarios {
  rows = """
    A,kale,20,0.50,0.10,1.99,2027-01-09
    B,kale,8,0.50,0.10,1.99,2027-01-07

    """

  ladders = """
    A,kale,2027-01-07,1.99,10,10,
    A,kale,2027-01-08,1.99,10,0,29.80
    B,kale,2027-01-07,1.29,8,0,6.32

    """

  expect run_on(rows, kale_sales, "--last-day-off 30")
    == CommandResult { stdout: report.header + ladders }
}

test "an earlier price is cut to sell out before a deep markdown" with scenarios {
  rows = """
    A,kale,25,0.50,0.10,1.99,2027-01-09

    """

  ladders = """
    A,kale,2027-01-07,1.99,10,15,
    A,kale,2027-01-08,1.49,15,0,29.75

    """

  expect run_on(rows, kale_sales, "--last-day-off 80")
    == CommandResult { stdout: report.header + ladders }
}

test "of equal returns under the promise, the ladder that keeps a higher price for longer wins"
    with scenarios {
  rows = """
    A,kale,25,0.50,0.10,1.99,2027-01-09

    """

  ladders = """
    A,kale,2027-01-07,1.99,10,15,
    A,kale,2027-01-08,1.99,10,5,
    A,kale,2027-01-09,0.49,5,0,29.75

    """

  expect run_on(rows, kale_sales, "--last-day-off 70")
    == CommandResult { stdout: report.header + ladders }
}

test "exactly that much off the current price is enough, and a fraction of a cent less isn't"
    with scenarios {
  rows = """
    A,kale,5,0.50,0.10,2.98,2027-01-07
    B,kale,5,0.50,0.10,2.97,2027-01-07

    """

  ladders = """
    A,kale,2027-01-07,1.49,5,0,4.95
    B,kale,2027-01-07,1.29,5,0,3.95

    """

  expect run_on(rows, kale_sales, "--last-day-off 50")
    == CommandResult { stdout: report.header + ladders }
}

test "the discount may be 1 or 99" with scenarios {
  (percent, row) = each((1, "29.49,1,0,29.49"), (99, "0.29,1,0,0.29"))
  expect run_on(
    "A,kale,1,0.00,0.00,29.99,2027-01-07\n",
    "kale,29.99,0,10\n",
    "--last-day-off {percent}",
  ) == CommandResult { stdout: "{report.header}A,kale,2027-01-07,{row}\n" }
}

test "each lot on a shared shelf keeps the promise on its own sell-by date" with scenarios {
  rows = """
    A,kale,20,0.50,0.10,1.99,2027-01-08
    B,kale,20,0.50,0.10,1.99,2027-01-10

    """

  ladders = """
    A,kale,2027-01-07,1.99,10,10,
    A,kale,2027-01-08,1.29,10,0,22.80
    B,kale,2027-01-07,1.99,0,20,
    B,kale,2027-01-08,1.99,0,20,
    B,kale,2027-01-09,1.99,10,10,
    B,kale,2027-01-10,1.29,10,0,22.80

    """

  expect run_on(rows, kale_sales, "--shared-shelf --last-day-off 30")
    == CommandResult { stdout: report.header + ladders }
}

test "a lot keeps the promise even if it's still waiting its turn" with scenarios {
  rows = """
    A,kale,40,0.20,0.10,1.99,2027-01-08
    B,kale,6,0.10,0.10,2.49,2027-01-08

    """

  ladders = """
    A,kale,2027-01-07,1.49,15,25,
    A,kale,2027-01-08,1.29,17,8,37.08
    B,kale,2027-01-07,2.49,0,6,
    B,kale,2027-01-08,1.49,0,6,0.00

    """

  expect run_on(rows, kale_sales, "--shared-shelf --last-day-off 30")
    == CommandResult { stdout: report.header + ladders }
}

// The promise allows 1.39. That's above B's salvage, but has no permitted ending.
test "salvage outranks the promise, and a lot that can't keep it is named" with scenarios {
  rows = """
    A,kale,8,0.50,1.40,1.99,2027-01-07
    B,kale,8,0.50,1.30,1.99,2027-01-07
    C,kale,8,0.50,1.29,1.99,2027-01-07
    D,kale,40,0.50,1.40,1.99,2027-01-08

    """

  ladders = """
    A,kale,2027-01-07,1.49,8,0,7.92
    B,kale,2027-01-07,1.49,8,0,7.92
    C,kale,2027-01-07,1.29,8,0,6.32
    D,kale,2027-01-07,1.99,10,30,
    D,kale,2027-01-08,1.49,15,15,43.25

    """

  expect run_on(rows, kale_sales, "--last-day-off 30") == CommandResult {
    stdout: report.header + ladders,
    stderr: not_30_off("A") + not_30_off("B") + not_30_off("D"),
  }
}

test "a lot isn't given away to keep the promise" with scenarios {
  rows = """
    A,kale,8,0.10,0.00,0.29,2027-01-07

    """

  ladders = """
    A,kale,2027-01-07,0.29,8,0,1.52

    """

  expect run_on(rows, kale_sales, "--last-day-off 30")
    == CommandResult { stdout: report.header + ladders, stderr: not_30_off("A") }
}

test "a lot that can't go low enough sells out early if it can, though that returns less"
    with scenarios {
  rows = """
    A,kale,15,0.50,1.40,1.99,2027-01-08

    """

  ladders = """
    A,kale,2027-01-07,1.49,15,0,14.85

    """

  expect run_on(rows, kale_sales, "--last-day-off 30")
    == CommandResult { stdout: report.header + ladders }
}

test "of two lots that can't go low enough, only the one that lasts to its date is named"
    with scenarios {
  rows = """
    A,kale,40,0.50,1.40,1.99,2027-01-08
    B,kale,14,0.50,1.40,1.99,2027-01-08

    """

  ladders = """
    A,kale,2027-01-07,1.99,10,30,
    A,kale,2027-01-08,1.49,15,15,43.25
    B,kale,2027-01-07,1.49,14,0,13.86

    """

  expect run_on(rows, kale_sales, "--last-day-off 30")
    == CommandResult { stdout: report.header + ladders, stderr: not_30_off("A") }
}

test "a lot isn't made cheaper than one ahead to keep the promise, and both are named"
    with scenarios {
  rows = """
    A,kale,40,0.50,1.40,1.99,2027-01-07
    B,kale,6,0.10,0.10,1.99,2027-01-07
    C,kale,6,0.10,0.10,2.49,2027-01-07

    """

  ladders = """
    A,kale,2027-01-07,1.49,15,25,37.35
    B,kale,2027-01-07,1.49,0,6,0.00
    C,kale,2027-01-07,1.49,0,6,0.00

    """

  expect run_on(rows, kale_sales, "--shared-shelf --last-day-off 30")
    == CommandResult { stdout: report.header + ladders, stderr: not_30_off("A") + not_30_off("B") }
}

test "the last lot on a shelf is held above the promise too, though it sells nothing"
    with scenarios {
  rows = "A,kale,30,0.50,1.40,1.99,2027-01-07\nB,kale,6,0.05,0.10,1.99,2027-01-07\n"
  ladders = "A,kale,2027-01-07,1.49,15,15,28.35\nB,kale,2027-01-07,1.49,0,6,0.30\n"
  expect run_on(rows, kale_sales, "--shared-shelf --last-day-off 30")
    == CommandResult { stdout: report.header + ladders, stderr: not_30_off("A") + not_30_off("B") }
}

test "a lot that can't go low enough holds up no other once it has sold out" with scenarios {
  rows = """
    A,kale,10,0.50,1.40,1.99,2027-01-08
    B,kale,6,0.10,0.10,1.99,2027-01-08

    """

  ladders = """
    A,kale,2027-01-07,1.99,10,0,14.90
    B,kale,2027-01-07,1.99,0,6,
    B,kale,2027-01-08,1.29,6,0,7.14

    """

  expect run_on(rows, kale_sales, "--shared-shelf --last-day-off 30")
    == CommandResult { stdout: report.header + ladders }
}

test "a lot ahead is cut, with no warning, so that one which can't go low enough sells out early"
    with scenarios {
  rows = """
    A,kale,30,0.20,0.10,1.99,2027-01-08
    B,kale,2,0.50,1.40,1.99,2027-01-09

    """

  ladders = """
    A,kale,2027-01-07,1.29,17,13,
    A,kale,2027-01-08,1.29,13,0,32.70
    B,kale,2027-01-07,1.99,0,2,
    B,kale,2027-01-08,1.49,2,0,1.98

    """

  expect run_on(rows, kale_sales, "--shared-shelf --last-day-off 30")
    == CommandResult { stdout: report.header + ladders }
}
