// Which lots get no ladder, and for what reason. history.tests has the items that never sold.
import glue
import server/scenarios { CommandResult }
import ../demand
import ../report
import ./runs {
  kale, kale_rows, kale_sales, lettuce, lettuce_rows, lettuce_sales, reported, run_on,
}

test "a lot that can't be planned is reported, and the rest still are" with scenarios {
  rows = """
    A,kale,0,1.00,0.50,1.99,2027-01-09
    B,kale,5,1.00,0.50,1.99,2027-01-06
    C,kale,5,1.00,1.10,1.20,2027-01-09
    D,figs,5,1.00,0.50,1.99,2027-01-09

    """

  stderr = """
    markdown: lot A has no ladder: it has no units
    markdown: lot B has no ladder: its sell-by date has passed
    markdown: lot C has no ladder: no permitted price lies between its salvage value and its current price
    markdown: lot D has no ladder: its item has no sales history

    """

  expect run_on(rows + kale, kale_sales)
    == CommandResult { exit_code: 1, stdout: report.header + kale_rows, stderr }
}

test "a lot needs a permitted price, if only its salvage value, and a history under its exact name"
    with scenarios {
  rows = """
    A,kale,5,1.00,1.10,1.20,2027-01-09
    B,Kale,5,1.00,0.50,1.99,2027-01-09
    C,kale,12,1.00,1.49,1.60,2027-01-08

    """

  expect run_on(rows, kale_sales) == CommandResult {
    exit_code: 1,
    stdout: report.header + "C,kale,2027-01-07,1.49,12,0,5.88\n",
    stderr: reported(
      ["A"],
      "no permitted price lies between its salvage value and its current price",
    ) + reported(["B"], "its item has no sales history"),
  }
}

test "a date that's typed as a price is reported without troubling the model" with scenarios {
  expect run_on("A,kale,5,1.00,0.50,20270109,2027-01-09\n" + kale, kale_sales) == CommandResult {
    exit_code: 1,
    stdout: report.header + kale_rows,
    stderr: "markdown: lot A has no ladder: its price is too far above its salvage value to plan\n",
  }

  // Those are for the other lot's three days.
  expect demand.Demand.forecast.calls.size == 3
}

test "a lot with a mistyped year is reported without troubling the model" with scenarios {
  rows = """
    S-1,saffron,4,1.00,0.50,4.99,9999-12-31
    L-2,lettuce,34,0.90,0.25,9.99,2207-01-07
    K-4,kale,15,0.80,0.20,1.99,2027-01-08

    """

  expect run_on(rows, lettuce_sales + "saffron,4.99,3,0\n" + kale_sales) == CommandResult {
    exit_code: 1,
    stdout: report.header + "K-4,kale,2027-01-07,1.99,10,5,\nK-4,kale,2027-01-08,1.99,5,0,17.85\n",
    stderr: reported(["S-1", "L-2"], "its sell-by date is more than 365 days away"),
  }

  // Those are for the kale's two days.
  expect demand.Demand.forecast.calls.size == 2
}

test "a lot may be 365 days away but not 366, however soon it would sell out" with scenarios {
  rows = "K-5,kale,15,0.80,0.20,1.99,2028-01-08\nK-6,kale,15,0.80,0.20,1.99,2028-01-07\n"
  expect run_on(rows, kale_sales) == CommandResult {
    exit_code: 1,
    stdout: report.header + "K-6,kale,2027-01-07,1.99,10,5,\nK-6,kale,2027-01-08,1.99,5,0,17.85\n",
    stderr: reported(["K-5"], "its sell-by date is more than 365 days away"),
  }
}

test "a far-off date is reported after having no units, and before price or history"
    with scenarios {
  rows = """
    A,kale,0,1.00,0.50,1.99,2028-01-08
    B,kale,5,1.00,0.50,20270109,2028-01-08
    C,kale,5,1.00,1.10,1.20,2028-01-08
    D,figs,5,1.00,0.50,1.99,2028-01-08

    """

  stderr = reported(["A"], "it has no units")
    + reported(["B", "C", "D"], "its sell-by date is more than 365 days away")
  expect run_on(rows + kale, kale_sales)
    == CommandResult { exit_code: 1, stdout: report.header + kale_rows, stderr }
}

test "a lot that's refused for its units or date affects no other" with scenarios {
  rows = """
    K-16,kale,30,0.80,0.20,1.99,2027-01-06
    K-17,kale,30,0.80,0.20,0.49,2028-01-08
    K-18,kale,0,0.80,0.20,0.49,2027-01-09
    K-19,kale,15,0.80,0.20,1.99,2027-01-08

    """

  ladders = """
    K-19,kale,2027-01-07,1.99,10,5,
    K-19,kale,2027-01-08,1.99,5,0,17.85

    """

  stderr = """
    markdown: lot K-16 has no ladder: its sell-by date has passed
    markdown: lot K-17 has no ladder: its sell-by date is more than 365 days away
    markdown: lot K-18 has no ladder: it has no units

    """

  expect run_on(rows, kale_sales, "--shared-shelf")
    == CommandResult { exit_code: 1, stdout: report.header + ladders, stderr }
}

test "a lot that can't be priced as low as a fresher one leaves the queue" with scenarios {
  rows = """
    K-13,kale,6,0.80,0.20,1.99,2027-01-08
    K-14,kale,5,0.80,1.60,1.99,2027-01-07
    K-15,kale,12,0.80,0.20,1.49,2027-01-09

    """

  ladders = """
    K-13,kale,2027-01-07,1.49,6,0,4.14
    K-15,kale,2027-01-07,1.49,9,3,
    K-15,kale,2027-01-08,1.49,3,0,8.28

    """

  stderr = """
    markdown: lot K-14 has no ladder: it can't be priced as low as a fresher lot of its item

    """

  expect run_on(rows, kale_sales, "--shared-shelf")
    == CommandResult { exit_code: 1, stdout: report.header + ladders, stderr }
}

test "being undercut is reported after the other reasons about price, and before history"
    with scenarios {
  rows = """
    A,figs,5,1.00,0.50,1.49,2027-01-09
    B,figs,5,1.00,1.60,1.99,2027-01-08
    C,figs,5,1.00,1.60,1.70,2027-01-08
    D,figs,5,1.00,0.50,1.99,2027-01-08

    """

  stderr = reported(["A"], "its item has no sales history")
    + reported(["B"], "it can't be priced as low as a fresher lot of its item")
    + reported(["C"], "no permitted price lies between its salvage value and its current price")
    + reported(["D"], "its item has no sales history")
  expect run_on(rows + lettuce, lettuce_sales + kale_sales, "--shared-shelf")
    == CommandResult { exit_code: 1, stdout: report.header + lettuce_rows, stderr }
}

test "lots that are too large to total are each reported, and other items carry on" with scenarios {
  rows = """
    A,kale,40000000000000000,0.00,0.00,1.99,2027-01-07
    B,kale,10000000000000000,0.00,0.00,1.99,2027-01-07

    """

  expect run_on(rows + lettuce, lettuce_sales + kale_sales, "--shared-shelf") == CommandResult {
    exit_code: 1,
    stdout: report.header + lettuce_rows,
    stderr: reported(["A", "B"], "its item's lots are too large to total"),
  }
}

test "a lot whose forecast fails is reported, and the rest still are planned" with scenarios {
  demand.Demand.forecast.answer_next(:failed(glue.LibraryError { message: "ValueError" }))
  expect run_on("A,kale,5,1.00,0.50,1.99,2027-01-09\n" + kale, kale_sales) == CommandResult {
    exit_code: 1,
    stdout: report.header + kale_rows,
    stderr: "markdown: lot A has no ladder: the demand model failed: ValueError\n",
  }
}

test "if a forecast for any lot fails, its whole queue is reported, and other items carry on"
    with scenarios {
  // The front lot's forecast comes first.
  demand.Demand.forecast.answer_next(:ok(:units([5])))
  demand.Demand.forecast.answer_next(:failed(glue.LibraryError { message: "ValueError" }))
  rows = "A,kale,5,1.00,1.60,1.99,2027-01-09\n{lettuce}B,kale,5,1.00,1.60,1.99,2027-01-07\n"
  expect run_on(rows, lettuce_sales + kale_sales, "--shared-shelf") == CommandResult {
    exit_code: 1,
    stdout: report.header + lettuce_rows,
    stderr: reported(["A", "B"], "the demand model failed: ValueError"),
  }
}
