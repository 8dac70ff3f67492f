// Rows of history with a mistyped price, and items whose other rows show no sale.
import server/scenarios { CommandResult }
import ../demand
import ../prices
import ../report
import ./runs { history_header, kale_sales, reported, run_on }

type Produce = kale | figs

// There are few prices, so that ties and exact multiples are common.
type Row { item: Produce, price: PriceIndex, days_left: DaysLeft, sold: Sold }
type PriceIndex = Int where 0 <= it < 7
type DaysLeft = Int where 0 <= it <= 5
type Sold = Int where 0 <= it <= 40
type FewSold = Int where 0 <= it <= 1

const typed_prices: List<prices.Money> = [0.19, 1.49, 1.99, 14.90, 19.89, 19.90, 199.00]

fn Row.cents(self) -> Int { typed_prices[@price].units }

// The lower median is at most a tenth of this price just when half or more of the prices are.
fn Row.is_wild(self, rows: [Row]) -> Bool {
  same_item = rows.filter(row => row.item == @item)
  2 * same_item.count(row => 10 * row.cents() <= @cents()) >= same_item.size
}

fn as_sales(rows: [Row]) -> Text {
  rows.map(row => "{row.item.name},{typed_prices[row.price]},{row.days_left},{row.sold}\n").join("")
}

fn left_out(item: Str, price: prices.Money) -> Text {
  "markdown: a row of history for {item} at {price} is left out, since that's 10 or more times its item's median price\n"
}

fn wild_warnings(rows: [Row]) -> Text {
  rows
    .filter(row => row.is_wild(rows))
    .map(row => left_out(row.item.name, typed_prices[row.price]))
    .join("")
}

test "a row of history with a mistyped price is named and left out" with scenarios {
  sales = "kale,2.49,2,10\n".repeat(180) + "kale,1.49,2,30\n".repeat(180) + "kale,249.00,2,10\n"
  ladder = """
    A,kale,2027-01-07,1.49,30,90,
    A,kale,2027-01-08,1.49,30,60,
    A,kale,2027-01-09,1.49,30,30,
    A,kale,2027-01-10,1.49,30,0,70.80

    """

  expect run_on("A,kale,120,0.90,0.25,2.49,2027-01-10\n", sales)
    == CommandResult { stdout: report.header + ladder, stderr: left_out("kale", 249.00) }
}

test "exactly 10 times the lower of two middle prices is left out, and a cent less isn't"
    with scenarios {
  sales = "kale,19.90,3,10\nkale,1.99,3,10\nyuzu,1.99,3,10\nyuzu,19.89,3,10\n"
  rows = "A,kale,20,0.90,0.25,1.99,2027-01-07\nB,yuzu,4,5.00,1.00,19.49,2027-01-07\n"
  ladders = "A,kale,2027-01-07,1.49,15,5,5.60\nB,yuzu,2027-01-07,19.49,4,0,57.96\n"
  expect run_on(rows, sales)
    == CommandResult { stdout: report.header + ladders, stderr: left_out("kale", 19.90) }
}

test "if half of an item's prices are far too low, the good rows are the ones left out"
    with scenarios {
  expect run_on("A,kale,5,0.05,0.10,2.49,2027-01-07\n", "kale,2.49,3,10\nkale,0.24,3,10\n")
    == CommandResult {
      stdout: report.header + "A,kale,2027-01-07,0.29,5,0,1.20\n",
      stderr: left_out("kale", 2.49),
    }
}

test "each wild price in any history is named, and the model is given just the other rows" (
  rows: List<Row>,
) with scenarios {
  kept = rows.filter(row => not row.is_wild(rows))
  expect run_on("", as_sales(rows))
    == CommandResult { stdout: report.header, stderr: wild_warnings(rows) }

  expect demand.Demand.load.calls.map(call => call.args.history)
    == [demand.parse_history(history_header + as_sales(kept))]
}

test "the lots of an item that never sold are reported, and other items carry on" with scenarios {
  rows = """
    A,figs,20,1.00,0.10,3.49,2027-01-09
    B,kale,20,0.90,0.25,1.99,2027-01-08
    C,figs,5,1.00,0.10,3.49,2027-01-08

    """

  expect run_on(rows, "figs,3.49,2,0\n" + kale_sales) == CommandResult {
    exit_code: 1,
    stdout: report.header + "B,kale,2027-01-07,1.99,10,10,\nB,kale,2027-01-08,1.99,10,0,21.80\n",
    stderr: reported(["A", "C"], "its item has never sold"),
  }
}

test "never having sold is the last reason, and a sale that's left out doesn't count"
    with scenarios {
  rows = """
    A,figs,0,1.00,0.50,1.99,2027-01-09
    B,figs,5,1.00,0.50,1.99,2027-01-06
    C,figs,5,1.00,1.60,1.70,2027-01-08
    D,figs,5,1.00,1.60,1.99,2027-01-08
    E,figs,5,1.00,0.50,1.49,2027-01-09

    """

  stderr = left_out("figs", 349.00)
    + reported(["A"], "it has no units")
    + reported(["B"], "its sell-by date has passed")
    + reported(["C"], "no permitted price lies between its salvage value and its current price")
    + reported(["D"], "it can't be priced as low as a fresher lot of its item")
    + reported(["E"], "its item has never sold")
  expect run_on(rows, "figs,3.49,2,0\nfigs,349,2,7\n", "--shared-shelf")
    == CommandResult { exit_code: 1, stdout: report.header, stderr }
}

test "with any options, lots are planned just when their item's kept rows show a sale" (
  days: List<(PriceIndex, FewSold)>,
  is_shared: Bool,
  is_promised: Bool,
) with scenarios {
  rows = days.map(((price, sold)) => Row { item: :figs, price, days_left: 2, sold })
  kept = rows.filter(row => not row.is_wild(rows))
  options = (if is_shared { " --shared-shelf" } else { "" })
    + (if is_promised { " --last-day-off 30" } else { "" })
  figs = "A,figs,20,0.00,0.10,3.49,2027-01-09\nB,figs,5,0.00,0.10,3.49,2027-01-08\n"
  ran = run_on(figs, as_sales(rows), options)
  if kept.any(row => row.sold > 0) {
    expect ran.exit_code == 0 and ran.stderr == wild_warnings(rows)
    expect ran.stdout.contains("\nA,figs,") and ran.stdout.contains("\nB,figs,")
  } else {
    reason = if rows.is_empty() {
      "its item has no sales history"
    } else {
      "its item has never sold"
    }

    stderr = wild_warnings(rows) + reported(["A", "B"], reason)
    expect ran == CommandResult { exit_code: 1, stdout: report.header, stderr }
  }
}
