# Expiring produce markdown ladder

Plans the daily ladder of prices that gets the best return from each lot of produce by its sell-by
date, even if that leaves some for salvage. A demand model in Python, fitted to the store's past
sales, forecasts what each price would sell. If the model crashes during a run, it's loaded again and
the run carries on.

Build it with `stet build`, which needs Python 3.11 or later and a C compiler. Keep the folder
tmp/main.foreign beside the program.

    $ tmp/main example/lots.csv --history example/history.csv --endings 99,49,29 --today 2027-01-07
    lot,item,date,price,sold,left,return
    L-101,lettuce,2027-01-07,2.29,14,46,
    L-101,lettuce,2027-01-08,1.99,17,29,
    L-101,lettuce,2027-01-09,1.99,16,13,
    L-101,lettuce,2027-01-10,1.99,12,1,67.86
    B-207,berries,2027-01-07,4.29,14,31,
    B-207,berries,2027-01-08,4.29,13,18,
    B-207,berries,2027-01-09,4.29,12,6,77.31
    R-330,bread,2027-01-07,3.29,15,65,
    R-330,bread,2027-01-08,3.29,12,53,67.08

- **The lots** are CSV with the columns `lot`, `item`, `quantity`, `cost`, `salvage`, `price` and
  `sell_by`. The three amounts are for one unit.
- **The history** is CSV with `item`, `price`, `days_left` and `sold`, a row for each past day of an
  item. `days_left` is 0 on the sell-by date. Leave out days when the shelf ran empty, since they
  understate demand.
- **Other columns** in either file are ignored, even if they share a name.
- **`--today`** is the ladders' first day. Without it, that's the local date.
- **In the output,** `sold` is the day's forecast and `left` is what then remains. `return`, on a
  lot's last row, is its takings plus salvage for what's left, less its cost. Above, 3.49 on the
  last day would sell more berries, but it returns more to leave 6 for salvage.

It exits with 1 if some lots got no ladder, and names each on standard error with the reason. It
exits with 2 for bad options or input, and with 3 if output was lost.

The forecasts have limits:
- The model knows nothing of seasons. Wherever its fit would rise with the price, as for an item that
  was dearest in its busy weeks, it uses the default effect of price: 10% off sells about 16% more.
  An item whose history shows that a markdown helps only a little keeps its own fit.
- A day with fewer days left than any in the item's history is forecast as if it had the fewest
  there, and one with more as if it had the most.
- Below the lowest price in an item's history, or above the highest, price has its fitted effect or
  1.5 times the default, whichever is weaker. So each further cut of 10% of the history's average
  price sells at most about 25% more.
- A row of history that's priced at 10 or more times its item's median price is left out, as when 2.49
  is typed as 249. Of two middle prices, the median is the lower. Each such row gets a warning with its
  item and price, even if no lot has that item, and the exit code doesn't change. **Other mistakes in
  the history aren't caught,** such as a price that's too low, or a wrong `sold` or `days_left`.
- If the rows that are kept for an item show no sale at all, its lots get no ladder. Each is reported
  with "its item has never sold", so that you can price it by hand.
- Each day's forecast is in whole units, which is rough for items that sell about one a day or fewer.
- Without `--shared-shelf`, each lot is planned as if it were alone on the shelf. Lots of one item
  don't share its shoppers, so together they're forecast to sell too much.

5,000 lots with a year's history of 500 items take 3 to 4 seconds. A lot's time and memory grow with
its units, days and permitted prices multiplied together: 100,000 units over 30 days at 30 prices
take about 2 seconds and 220 MB, depending on demand. A lot that would take over 1 GB gets no ladder.
Nor does one whose sell-by date is more than 365 days away, or whose price is 10,000.00 or more above
salvage. The run carries on.

## Sharing the shelf
`--shared-shelf` plans each item's lots together, for the best total return from its shoppers. **It
assumes that stock is rotated,** so that a lot sells nothing until the older ones have sold out or
passed their dates.

    $ tmp/main example/deliveries.csv --history example/history.csv --endings 99,49,29 --today 2027-01-07 --shared-shelf
    lot,item,date,price,sold,left,return
    L-102,lettuce,2027-01-07,2.49,0,40,
    L-102,lettuce,2027-01-08,2.29,5,35,
    L-102,lettuce,2027-01-09,2.29,13,22,
    L-102,lettuce,2027-01-10,2.29,12,10,
    L-102,lettuce,2027-01-11,2.29,10,0,55.60
    L-101,lettuce,2027-01-07,2.49,11,9,
    L-101,lettuce,2027-01-08,2.29,9,0,30.00

- **The queue.** An item's lots queue by sell-by date, then by lower current price, and then in input
  order. They still print in input order. Above, L-102 waits for the older L-101, with 0 sold.
- **Selling.** A lot may start on the day that the last one ahead sells out, and then gets its own
  forecast less what they sold that day. If the one ahead has units left on its sell-by date, the
  next starts the day after.
- **Prices.** A lot is never dearer than one behind it on the same day, so a cheap fresh lot forces
  the older ones down from the first day. One that can't go that low is reported and left out.
- **Failures.** The 1 GB limit is for an item's lots together. If they're too large to plan or to
  total, or a forecast for them fails, each lot in that queue is reported, and other items carry on.

5,000 lots of 500 items, dated within a week, take about as long as they do without the option.

## Promising a markdown on the last day
`--last-day-off PERCENT`, a whole number from 1 to 99, prices each lot at least that much lower on
its sell-by date. **The discount counts from the price in the lots file, even if that's already a
markdown.** So if you enter yesterday's markdown as today's price, the discount comes on top of it.

    $ tmp/main example/lots.csv --history example/history.csv --endings 99,49,29 --today 2027-01-07 --last-day-off 30
    lot,item,date,price,sold,left,return
    L-101,lettuce,2027-01-07,2.29,14,46,
    L-101,lettuce,2027-01-08,2.29,13,33,
    L-101,lettuce,2027-01-09,1.99,16,17,
    L-101,lettuce,2027-01-10,1.49,17,0,65.00
    B-207,berries,2027-01-07,4.29,14,31,
    B-207,berries,2027-01-08,3.99,15,16,
    B-207,berries,2027-01-09,3.49,16,0,76.75
    R-330,bread,2027-01-07,3.29,15,65,
    R-330,bread,2027-01-08,2.29,20,45,63.40

- **The price.** Exactly that much off is enough, and a fraction of a cent less isn't. Above, 30% off
  the lettuce's 2.49 allows 1.74, and the next permitted price down is 1.49.
- **The earlier days** are planned for it too. A lot that sells out before its date needs no markdown,
  so an earlier price may be cut to get there.
- **With `--shared-shelf`,** each lot is marked down on its own date, even if it's still waiting.
- **Some lots can't keep the promise,** since nothing is priced below salvage, without a permitted
  ending, or below a lot that's ahead of it on a shared shelf. Such a lot is planned to sell out
  before its date if it can, even for a lower return. Otherwise its last day is as low as those rules
  allow, it keeps its place on a shared shelf, and it's named on standard error. **That doesn't change
  the exit code,** so read the warnings before you advertise:

      markdown: lot R-330 can't be 65% off on its sell-by date, so it's as low as the store's rules allow

A department takes about as long as it does without the option.

## What's proved
The proofs start from the lots, history and options as they were read, and stop at the ladder
that's handed over to be written as CSV. They say nothing about how long a run takes, or about
Python's code. **So the sales, the best return and the promise are proved for the model's forecasts,
and not for what will really sell.** A lot that's forecast to sell out before its date counts as
keeping the promise, and gets no warning.

A *queue* is the lots that are planned together. Without `--shared-shelf`, that's a single lot.

For every ladder that's planned, whatever the model forecasts:
- No price is above the lot's current price, or the day before's.
- No price is below salvage or is zero, and every price has a permitted ending.
- Rounding goes down to the nearest permitted price, or holds the previous one rather than cross
  salvage. The plan chooses among all the permitted prices from the current price down to salvage,
  apart from those above the current price of a lot behind it.
- It starts today, has each day once and in order, and ends only on the sell-by date or when sold out.
- A day sells nothing if a lot ahead still has units that evening. Otherwise it sells what Python
  forecast for that item, day and price, less what the lots ahead sold, or all that remains if that's
  less. That's never negative, and every unit is sold or left.
- Its return is its takings, plus salvage for what's left, less the lot's cost.

For every queue that's planned:
- Its lots are in order of date, and for equal dates of price.
- No lot is dearer than one behind it on the same day.
- No shopper is counted twice. On a day when a lot sells, it and those ahead sell no more than its
  own forecast between them.
- It's the best plan. No ladders that keep these rules would return more in total, and none that
  return as much would sell out more lots. Python's forecasts stop at the stock that it's told of, but
  it's always told of enough to judge those other ladders fairly.

With `--last-day-off`, the promise comes before the return:
- If these rules let every lot in a queue keep the promise, every lot does. The plan is then the best
  of those that keep it.
- Otherwise, each lot that breaks it is as cheap on its sell-by date as salvage, the endings and the
  lots ahead allow. Of all such plans, this one breaks it for the fewest lots, and then returns the
  most.
- A ladder that's printed gets a warning just when it breaks the promise.

For every lot that's been read:
- It's refused if it has no units, is past its date, is dated over 365 days ahead, is priced too far
  above salvage, has no permitted price or can't go as low as a fresher lot on a shared shelf. It's
  then in no queue, so no forecast is made for it. The first of those reasons that's true is the one
  that's found, but that the report gives it is only tested.
- With `--shared-shelf`, it's planned with all its item's lots that aren't refused.
- If it isn't refused, it gets a ladder, unless its queue is too large to total, has a forecast that
  fails or is stopped at run time, as described below. An item is only taken to have no history, or
  never to have sold, if Python said so.
- Python is never asked about more than a million prices at once.
- The search and the return can't panic or overflow.
- In a run that reaches its end, each lot is either printed or reported, once, and the exit code is 1
  just when one got no ladder. Once the model is loaded, lost output is the only error that the
  program stops for, though it could still be killed or panic.

For the history that's been read:
- The rows that are kept for the model are just those priced under 10 times their item's median. Each
  of the others gets a warning, and there are as many warnings as rows left out.

## What's checked at run time
- Each answer from Python must have one forecast for each price, between zero and the units that it
  was told remain. Otherwise no lot in that queue gets a ladder.
- A queue's planning is stopped at 1 GB, or at any panic, and its lots are reported. That limit
  doesn't cover Python's own memory.

## What's only tested
- That a crash changes no ladder, by killing the real Python process during the first load, during
  a reload, and between and during forecasts. A kill as Python first starts, before it's given
  anything, still ends the run with 2.
- That a lot which is refused changes no other lot's ladder, and that a queue which fails changes no
  other item's.
- That a queue has each of its lots just once, with equal dates and prices in input order, and that
  lots print in input order.
- That a lot which is alone in its queue gets the same ladder with and without `--shared-shelf`.
- That a report gives the reason that was found, in the right words, and that the reason is right
  when the model fails or a lot is too large. That a warning names the right lot and discount, or the
  right item and price.
- That any tie that's left goes to the ladder that keeps a higher price for longer. The whole ladder is
  compared with trying every one, for generated endings and shelf prices, and up to 100 candidates.
  In a queue, such a tie goes to the front lot first, and the whole plan is compared with trying
  every one, for up to five lots, with and without a promise.
- The model's fit, on noisy histories that are drawn from a known demand and on seasonal ones, and
  that a higher price is never forecast to sell more. The model hasn't been tried on a real store's
  sales, and its forecasts are rough at prices and ages far from those in the history.
- The limits on forecasts beyond the history's prices and ages, and that an item which has never sold
  gets no ladder, on generated histories.
- Reading the input, giving Python the history, and writing the rows. That unused columns change
  nothing is tried on generated ones.
