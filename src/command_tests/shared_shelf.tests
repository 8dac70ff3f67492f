// How an item's lots queue, sell and are priced with --shared-shelf.
import server/scenarios { CommandResult }
import ../report
import ./runs { kale, kale_rows, kale_sales, lettuce, lettuce_rows, lettuce_sales, run_on }

test "a lot that's alone in its queue gets the same ladder as without the option" with scenarios {
  rows = kale + lettuce + "K2,kale,5,1.00,1.10,1.20,2027-01-10\n"
  alone = run_on(rows, lettuce_sales + kale_sales)
  expect alone.stdout == report.header + kale_rows + lettuce_rows
  expect run_on(rows, lettuce_sales + kale_sales, "--shared-shelf") == alone
}

test "lots queue by date and print in input order, and the next starts the day after one expires"
    with scenarios {
  rows = """
    N-1,lettuce,40,0.90,0.25,2.49,2027-01-11
    K-3,kale,15,0.80,0.20,1.99,2027-01-08
    O-1,lettuce,30,0.90,0.25,2.49,2027-01-08

    """

  ladders = """
    N-1,lettuce,2027-01-07,2.49,0,40,
    N-1,lettuce,2027-01-08,2.49,0,40,
    N-1,lettuce,2027-01-09,2.49,12,28,
    N-1,lettuce,2027-01-10,1.99,16,12,
    N-1,lettuce,2027-01-11,1.99,12,0,49.60
    K-3,kale,2027-01-07,1.99,10,5,
    K-3,kale,2027-01-08,1.99,5,0,17.85
    O-1,lettuce,2027-01-07,1.99,16,14,
    O-1,lettuce,2027-01-08,1.99,12,2,29.22

    """

  expect run_on(rows, lettuce_sales + kale_sales, "--shared-shelf")
    == CommandResult { stdout: report.header + ladders }
}

test "of lots with one date, the cheaper sells first" with scenarios {
  rows = """
    K-20,kale,12,0.80,0.20,1.99,2027-01-08
    K-21,kale,8,0.50,0.20,0.99,2027-01-08

    """

  ladders = """
    K-20,kale,2027-01-07,1.99,2,10,
    K-20,kale,2027-01-08,1.99,10,0,14.28
    K-21,kale,2027-01-07,0.99,8,0,3.92

    """

  expect run_on(rows, kale_sales, "--shared-shelf")
    == CommandResult { stdout: report.header + ladders }
}

test "two lots share the day's shoppers, and the fresher one waits its turn" with scenarios {
  rows = """
    K-1,kale,20,0.80,0.20,1.99,2027-01-08
    K-2,kale,20,0.80,0.20,1.99,2027-01-09

    """

  ladders = """
    K-1,kale,2027-01-07,1.99,10,10,
    K-1,kale,2027-01-08,1.49,10,0,18.80
    K-2,kale,2027-01-07,1.99,0,20,
    K-2,kale,2027-01-08,1.49,5,15,
    K-2,kale,2027-01-09,1.49,15,0,13.80

    """

  expect run_on(rows, kale_sales, "--shared-shelf")
    == CommandResult { stdout: report.header + ladders }
}

test "several lots can sell in one day" with scenarios {
  rows = """
    K-4,kale,4,0.80,0.20,1.99,2027-01-08
    K-5,kale,3,0.80,0.20,1.99,2027-01-08
    K-6,kale,5,0.80,0.20,1.99,2027-01-08

    """

  ladders = """
    K-4,kale,2027-01-07,1.99,4,0,4.76
    K-5,kale,2027-01-07,1.99,3,0,3.57
    K-6,kale,2027-01-07,1.99,3,2,
    K-6,kale,2027-01-08,1.99,2,0,5.95

    """

  expect run_on(rows, kale_sales, "--shared-shelf")
    == CommandResult { stdout: report.header + ladders }
}

test "a lot whose turn never comes has rows to its sell-by date" with scenarios {
  rows = """
    K-10,kale,40,0.50,0.20,1.99,2027-01-07
    K-11,kale,6,0.10,0.20,1.99,2027-01-07
    K-12,kale,8,0.80,0.20,1.99,2027-01-09

    """

  ladders = """
    K-10,kale,2027-01-07,1.49,15,25,7.35
    K-11,kale,2027-01-07,1.99,0,6,0.60
    K-12,kale,2027-01-07,1.99,0,8,
    K-12,kale,2027-01-08,1.99,8,0,9.52

    """

  expect run_on(rows, kale_sales, "--shared-shelf")
    == CommandResult { stdout: report.header + ladders }
}

test "a lot returns less than it could if that's best for its item" with scenarios {
  rows = """
    K-7,kale,10,0.50,0.20,1.99,2027-01-07
    K-8,kale,5,0.50,0.20,1.99,2027-01-07
    K-9,kale,6,0.50,0.20,1.99,2027-01-07

    """

  ladders = """
    K-7,kale,2027-01-07,1.49,10,0,9.90
    K-8,kale,2027-01-07,1.49,5,0,4.95
    "K-9","kale","2027-01-07","1.99","0","6","-1.80"

    """

  expect run_on(rows, kale_sales, "--shared-shelf")
    == CommandResult { stdout: report.header + ladders }
}

test "a fresher lot forces an older one down from the first day, though it's waiting"
    with scenarios {
  rows = """
    A,kale,15,0.80,0.20,1.99,2027-01-07
    B,kale,5,0.80,0.20,1.99,2027-01-08
    C,kale,5,0.80,0.20,1.35,2027-01-09

    """

  ladders = """
    A,kale,2027-01-07,1.29,15,0,7.35
    B,kale,2027-01-07,1.29,2,3,
    B,kale,2027-01-08,1.29,3,0,2.45
    C,kale,2027-01-07,1.29,0,5,
    C,kale,2027-01-08,1.29,5,0,2.45

    """

  expect run_on(rows, kale_sales, "--shared-shelf")
    == CommandResult { stdout: report.header + ladders }
}
