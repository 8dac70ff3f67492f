// Histories whose busy seasons or weekends could mislead the model about price or age.
import server/scenarios { CommandResult }
import ../report
import ./runs { run_on }

// Two weeks of 40 a day at 3.99, and two of `sold` a day at 3.49.
fn berry_sales(sold: Int) -> Text {
  "berries,3.99,2,40\n".repeat(14) + "berries,3.49,2,{sold}\n".repeat(14)
}

// A year of busy weekends, which never saw a lot in its last week.
fn weekly_kale_sales() -> Text {
  week = ["13,20", "12,20", "11,20", "10,20", "9,20", "8,30", "7,30"]
  week.map(day => "kale,2.49,{day}\n").join("").repeat(52)
}

test "stock that sold best in its dearest weeks is still marked down" with scenarios {
  ladder = """
    B-1,berries,2027-01-07,3.29,36,264,
    B-1,berries,2027-01-08,3.29,36,228,
    B-1,berries,2027-01-09,3.29,36,192,151.32

    """

  expect run_on("B-1,berries,300,1.00,0.50,3.99,2027-01-09\n", berry_sales(20))
    == CommandResult { stdout: report.header + ladder }
}

test "stock whose history shows that a markdown helps only a little keeps its price"
    with scenarios {
  ladder = """
    B-2,berries,2027-01-07,3.99,39,261,
    B-2,berries,2027-01-08,3.99,39,222,
    B-2,berries,2027-01-09,3.99,39,183,258.33

    """

  expect run_on("B-2,berries,300,1.00,0.50,3.99,2027-01-09\n", berry_sales(41))
    == CommandResult { stdout: report.header + ladder }
}

test "a busy season at a slightly lower price doesn't make a markdown sell everything"
    with scenarios {
  sales = "berries,3.99,1,20\n".repeat(270) + "berries,3.79,1,60\n".repeat(90)
  rows = """
    A,berries,1000,2.00,0.50,3.99,2027-01-07
    B,berries,5,2.00,0.50,4.99,2027-01-07

    """

  ladders = """
    "A","berries","2027-01-07","2.29","132","868","-1263.72"
    B,berries,2027-01-07,4.99,5,0,14.95

    """

  expect run_on(rows, sales) == CommandResult { stdout: report.header + ladders }
}

test "a lot that's older than any in the history is still marked down" with scenarios {
  expect run_on("A,kale,300,0.90,0.25,2.49,2027-01-07\n", weekly_kale_sales()) == CommandResult {
    stdout: report.header + `"A","kale","2027-01-07","1.99","38","262","-128.88"` + "\n",
  }
}

test "lots that are older than any in the history share a shelf and keep the promise"
    with scenarios {
  rows = """
    A,kale,70,0.90,0.25,2.49,2027-01-08
    B,kale,100,0.90,0.25,2.49,2027-01-09

    """

  ladders = """
    A,kale,2027-01-07,1.99,38,32,
    A,kale,2027-01-08,1.49,32,0,60.30
    B,kale,2027-01-07,2.49,0,100,
    B,kale,2027-01-08,1.49,19,81,
    B,kale,2027-01-09,1.49,51,30,21.80

    """

  expect run_on(rows, weekly_kale_sales(), "--shared-shelf --last-day-off 30")
    == CommandResult { stdout: report.header + ladders }
}
