// The command line. The comments on Options are the text of --help.
import cli
import time
import ./prices { Endings, PercentOff }

// Steps down produce prices as their sell-by dates approach.
pub data Options {
  lots: cli.File,             // CSV with lot, item, quantity, cost, salvage, price and sell_by
  history: cli.File,          // past daily sales, as CSV with item, price, days_left and sold
  endings: Endings,           // the cents that a price may end in, such as 99,49,29
  today: time.Date?,          // the ladders' first day, if it isn't today
  shared_shelf: Bool,         // plan each item's lots together, and sell the oldest first
  last_day_off: PercentOff?,  // price each lot at least this much lower on its sell-by date
}

pub Options is cli.Cli {
  lots as "LOTS",
  history as "--history FILE",
  endings as "--endings LIST",
  today as "--today DATE",
  last_day_off as "--last-day-off PERCENT"
}
