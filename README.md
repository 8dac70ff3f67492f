# Expiring produce markdown ladder

Plans the daily ladder of prices that gets the best return from each lot of produce by its sell-by
date, even if that leaves some for salvage. A demand model in Python, fitted to the store's past
sales, forecasts what each price would sell. If the model crashes during a run, it's loaded again and
the run carries on.

Build it with `stet build`, which needs Python 3.11 or later and a C compiler. Keep the folder
tmp/main.foreign beside the program.

    $ tmp/main example/lots.csv --history example/history.csv --endings 99,49,29 --today 2027-01-07
    lot,item,date,price,sold,left,return
    L-101,lettuce,2027-01-07,2.29,14,46,
    L-101,lettuce,2027-01-08,1.99,17,29,
    L-101,lettuce,2027-01-09,1.99,16,13,
    L-101,lettuce,2027-01-10,1.99,12,1,67.86
    B-207,berries,2027-01-07,4.29,14,31,
    B-207,berries,2027-01-08,4.29,13,18,
    B-207,berries,2027-01-09,4.29,12,6,77.31
    R-330,bread,2027-01-07,3.29,15,65,
    R-330,bread,2027-01-08,3.29,12,53,67.08

- **The lots** are CSV with the columns `lot`, `item`, `quantity`, `cost`, `salvage`, `price` and
  `sell_by`. The three amounts are for one unit.
- **The history** is CSV with `item`, `price`, `days_left` and `sold`, a row for each past day of an
  item. `days_left` is 0 on the sell-by date. Leave out days when the shelf ran empty, since they
  understate demand.
- **`--today`** is the ladders' first day. Without it, that's the local date.
- **In the output,** `sold` is the day's forecast and `left` is what then remains. `return`, on a
  lot's last row, is its takings plus salvage for what's left, less its cost. Above, 3.49 on the
  last day would sell more berries, but it returns more to leave 6 for salvage.

It exits with 1 if some lots got no ladder, and names each on standard error with the reason. It
exits with 2 for bad options or input, and with 3 if output was lost.

The forecasts have limits:
- The model knows nothing of seasons. Wherever its fit would rise with the price, as for an item that
  was dearest in its busy weeks, it uses the default effect of price: 10% off sells about 16% more.
  An item whose history shows that a markdown helps only a little keeps its own fit.
- Each day's forecast is in whole units, which is rough for items that sell about one a day or fewer.
- Each lot is planned as if it were alone on the shelf. Lots of one item don't share its shoppers, so
  together they're forecast to sell too much.

5,000 lots with a year's history of 500 items take 3 to 4 seconds. A lot's time and memory grow with
its units, days and permitted prices multiplied together: 100,000 units over 30 days at 30 prices
take about 2 seconds and 220 MB, depending on demand. A lot that would take over 1 GB gets no ladder.
Nor does one whose sell-by date is more than 365 days away, or whose price is 10,000.00 or more above
salvage. The run carries on.

## What's proved
For every ladder that's planned, whatever the model forecasts:
- No price is above the lot's current price, or the day before's.
- No price is below salvage or is zero, and every price has a permitted ending.
- Rounding goes down to the nearest permitted price, or holds the previous one rather than cross
  salvage. The candidates are exactly the permitted prices from the current price down to salvage.
- It starts today, has each day once and in order, and ends only on the sell-by date or when sold out.
- A day sells what Python forecast for that item, day and price, or all that remains if that's less.
  That's never negative, and every unit is sold or left.
- Its return is its takings, plus salvage for what's left, less the lot's cost.
- It's the best ladder on those forecasts. No prices that keep these rules would return more, and
  none that return as much would sell out where it doesn't.

For every lot that's been read:
- It's said to have no units, to be past its date, to be dated over 365 days ahead, to be priced too
  far above salvage or to have no permitted price just when that's the first of those that's true. It's
  said to have no history only if Python said so. Any other lot gets a ladder, unless one of its
  forecasts fails or it runs out of memory.
- If it's dated over 365 days ahead, the planner refuses it without asking for a forecast.
- Python is never asked about more than a million prices at once.
- The search and the return can't panic or overflow.
- Once the model is loaded, each lot is either printed or reported, once, and the exit code is 1 just
  when one was reported. That holds for a run that reaches its end, and lost output is the only
  error that the program stops for.

The proofs start from the lots, endings and date as they were read, and stop at the ladder that's
handed over to be written as CSV. They say nothing about Python's code, or about how long a run takes.

## What's checked at run time
- Each answer from Python must have one forecast for each price, between zero and the units that it
  was told remain. Otherwise the lot gets no ladder.
- A lot's planning is stopped at 1 GB, or at any panic, and the lot is reported. That limit doesn't
  cover Python's own memory.

## What's only tested
- That a crash changes no ladder, by killing the real Python process during the first load, during
  a reload, and between and during forecasts. A kill as Python first starts, before it's given
  anything, still ends the run with 2.
- That a lot which is reported changes no other lot's ladder.
- That a report gives the reason that was found, in the right words, and that the reason is right
  when the model fails or a lot is too large.
- That any tie that's left goes to the ladder that keeps a higher price for longer. The whole ladder is
  compared with trying every one, for generated endings and shelf prices, and up to 100 candidates.
- The model's fit, on noisy histories that are drawn from a known demand and on seasonal ones, and
  that a higher price is never forecast to sell more. The model hasn't been tried on a real store's
  sales, and its forecasts are rough at prices and ages far from those in the history.
- Reading the input, giving Python the history, and writing the rows.
