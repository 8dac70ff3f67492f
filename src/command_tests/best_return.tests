// The ladder that a lot gets when it has the shelf to itself, and nothing is promised.
import server/scenarios { CommandResult }
import ../report
import ./runs { kale, kale_rows, kale_sales, lettuce_sales, run_on }

test "each lot gets a ladder, and a spreadsheet won't run its name" with scenarios {
  expect run_on(kale + "\"=2,b\",kale,12,1.00,1.60,1.99,2027-01-07\n", kale_sales)
    == CommandResult {
      stdout: report.header
        + kale_rows
        + `"'=2,b","kale","2027-01-07","1.99","10","2","11.10"`
        + "\n",
    }
}

test "a lot isn't dumped at a loss just to sell out" with scenarios {
  expect run_on("L-1,lettuce,34,0.90,0.25,2.49,2027-01-07\n", lettuce_sales)
    == CommandResult { stdout: report.header + "L-1,lettuce,2027-01-07,1.49,18,16,0.22\n" }
}

test "a lot sells out only where that returns the most" with scenarios {
  rows = """
    K-1,kale,60,0.80,0.20,1.99,2027-01-08
    K-2,kale,28,0.80,0.20,1.99,2027-01-08
    K-7,kale,30,0.80,0.20,1.99,2027-01-08

    """

  ladders = """
    K-1,kale,2027-01-07,1.49,15,45,
    K-1,kale,2027-01-08,1.49,15,30,2.70
    K-2,kale,2027-01-07,1.99,10,18,
    K-2,kale,2027-01-08,1.49,15,3,20.45
    K-7,kale,2027-01-07,1.49,15,15,
    K-7,kale,2027-01-08,1.49,15,0,20.70

    """

  expect run_on(rows, kale_sales) == CommandResult { stdout: report.header + ladders }
}

// At 1.99, 9 would sell and 10 go for salvage, which also returns 11.21.
test "of equal returns, the ladder that sells out wins" with scenarios {
  expect run_on("K-3,kale,19,0.40,0.09,1.99,2027-01-07\n", "kale,1.99,3,9\n", endings: "99")
    == CommandResult { stdout: report.header + "K-3,kale,2027-01-07,0.99,19,0,11.21\n" }
}
