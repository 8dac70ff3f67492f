# Expiring produce markdown ladder

This command tells a produce manager when to mark down each lot of stock, and by how much. It plans a
*ladder*, which is a price for each day until the lot sells out or reaches its sell-by date. A price
never goes up, never falls below the lot's salvage value, and always has one of the store's permitted
endings. Of all such ladders, it prints the one that's forecast to return the most, even if that leaves
some units for salvage.

The forecasts come from a demand model in Python, which is fitted to the store's past sales. If the
model crashes during a run, it's loaded again and the run carries on.

## Planning your markdowns
You need two CSV files, which a spreadsheet can save. Their columns may be in any order, and other
columns are ignored, even if they share a name.

**The lots file** lists the stock that you have now.

    $ cat example/lots.csv
    lot,item,quantity,cost,salvage,price,sell_by
    L-101,lettuce,60,0.90,0.25,2.49,2027-01-10
    B-207,berries,45,2.20,1.50,4.99,2027-01-09
    R-330,bread,80,1.10,1.25,3.50,2027-01-08

The three amounts are for one unit. `cost` is what you paid, `salvage` is what you get if it's never
sold, and `price` is what it sells for now.

**The history file** has a row for each past day of an item.

    $ head -5 example/history.csv
    item,price,days_left,sold
    lettuce,2.49,5,14
    lettuce,2.49,3,12
    lettuce,2.49,1,9
    lettuce,1.99,2,17

The first row says that 14 lettuces sold at 2.49 on a day when they had 5 days left. `days_left` is 0
on the sell-by date. Leave out days when the shelf ran empty, since they understate demand.

Build the program once with `stet build`, which needs Python 3.11 or later and a C compiler. That
writes tmp/main, and the folder tmp/main.foreign, which has to stay beside it. Then run it:

    $ tmp/main example/lots.csv --history example/history.csv --endings 99,49,29 --today 2027-01-07
    lot,item,date,price,sold,left,return
    L-101,lettuce,2027-01-07,2.29,14,46,
    L-101,lettuce,2027-01-08,1.99,17,29,
    L-101,lettuce,2027-01-09,1.99,16,13,
    L-101,lettuce,2027-01-10,1.99,12,1,67.86
    B-207,berries,2027-01-07,4.29,14,31,
    B-207,berries,2027-01-08,4.29,13,18,
    B-207,berries,2027-01-09,4.29,12,6,77.31
    R-330,bread,2027-01-07,3.29,15,65,
    R-330,bread,2027-01-08,3.29,12,53,67.08

- **`--endings`** lists the cents that a price may end in. `--endings 9` means 09, as in 2.09, and not
  every price that ends in a 9.
- **`--today`** is the ladders' first day. Without it, that's the local date.
- **In the output,** `price` is what to charge that day, `sold` is the day's forecast and `left` is what
  then remains. `return`, on a lot's last row, is its takings plus salvage for what's left, less its
  cost. Above, 3.49 on the last day would sell more berries, but it returns more to leave 6 for salvage.

**Read what it prints on standard error,** which names each lot that got no ladder, with the reason,
and has any warnings. NOTES.md lists the reasons. The program exits with 0 if every lot got a ladder,
and with 1 if some didn't. It exits with 2 for bad options or input, or a model that can't be loaded,
and with 3 if output was lost.

## Sharing the shelf
Normally each lot is planned as if it were alone on the shelf, so two lots of one item are forecast to
sell too much between them.

`--shared-shelf` plans each item's lots together, for the best total return from its shoppers. **It
assumes that stock is rotated,** so that a lot sells nothing until the older ones have sold out or
passed their dates.

    $ tmp/main example/deliveries.csv --history example/history.csv --endings 99,49,29 --today 2027-01-07 --shared-shelf
    lot,item,date,price,sold,left,return
    L-102,lettuce,2027-01-07,2.49,0,40,
    L-102,lettuce,2027-01-08,2.29,5,35,
    L-102,lettuce,2027-01-09,2.29,13,22,
    L-102,lettuce,2027-01-10,2.29,12,10,
    L-102,lettuce,2027-01-11,2.29,10,0,55.60
    L-101,lettuce,2027-01-07,2.49,11,9,
    L-101,lettuce,2027-01-08,2.29,9,0,30.00

- An item's lots queue by sell-by date, then by lower current price, and then in input order. They
  still print in input order. Above, L-102 waits for the older L-101, with 0 sold.
- **The order of rows with the same item, date and price can change the return,** since the earlier
  row sells first, whatever its salvage value.
- A lot may start on the day that the last one ahead sells out, and then gets its own forecast less
  what they sold that day. If the one ahead has units left on its sell-by date, the next starts the
  day after.
- A lot is never dearer than one behind it on the same day, so a cheap fresh lot forces the older ones
  down from the first day. One that can't go that low is reported and left out.
- If an item's lots are too large to plan or to total, or a forecast for them fails, each lot in that
  queue is reported, and other items carry on.

## Promising a markdown on the last day
`--last-day-off PERCENT`, a whole number from 1 to 99, prices each lot at least that much lower on
its sell-by date. **The discount counts from the price in the lots file, even if that's already a
markdown.** So if you enter yesterday's markdown as today's price, the discount comes on top of it.

    $ tmp/main example/lots.csv --history example/history.csv --endings 99,49,29 --today 2027-01-07 --last-day-off 30
    lot,item,date,price,sold,left,return
    L-101,lettuce,2027-01-07,2.29,14,46,
    L-101,lettuce,2027-01-08,2.29,13,33,
    L-101,lettuce,2027-01-09,1.99,16,17,
    L-101,lettuce,2027-01-10,1.49,17,0,65.00
    B-207,berries,2027-01-07,4.29,14,31,
    B-207,berries,2027-01-08,3.99,15,16,
    B-207,berries,2027-01-09,3.49,16,0,76.75
    R-330,bread,2027-01-07,3.29,15,65,
    R-330,bread,2027-01-08,2.29,20,45,63.40

- Exactly that much off is enough, and a fraction of a cent less isn't. Above, 30% off the lettuce's
  2.49 allows 1.74, and the next permitted price down is 1.49.
- The earlier days are planned for the promise too. A lot that sells out before its date needs no
  markdown, so an earlier price may be cut to get there.
- With `--shared-shelf`, each lot is marked down on its own date, even if it's still waiting.
- **Some lots can't keep the promise,** since nothing is priced below salvage, without a permitted
  ending, or below a lot that's ahead of it on a shared shelf. Such a lot is planned to sell out
  before its date if it can, even for a lower return. Otherwise its last day is as low as those rules
  allow, it keeps its place on a shared shelf, and it's named on standard error. **That doesn't change
  the exit code,** so read the warnings before you advertise:

      markdown: lot R-330 can't be 65% off on its sell-by date, so it's as low as the store's rules allow

- **With both options, lots ahead may be cut deeply, with no warning,** so that a lot which can't keep
  the promise sells out early. That can happen for just a few units, and cost far more than they're
  worth.

## Limits of the forecasts
- The model knows nothing of seasons. Wherever its fit would rise with the price, as for an item that
  was dearest in its busy weeks, it uses the default effect of price: 10% off sells about 16% more.
  An item whose history shows that a markdown helps only a little keeps its own fit.
- A day with fewer days left than any in the item's history is forecast as if it had the fewest
  there, and one with more as if it had the most.
- Below the lowest price in an item's history, or above the highest, price has its fitted effect or
  1.5 times the default, whichever is weaker. So each further cut of 10% of the history's average
  price sells at most about 25% more.
- A row of history that's priced at 10 or more times its item's median price is left out, as when 2.49
  is typed as 249. Of two middle prices, the median is the lower. Each such row gets a warning with its
  item and price, even if no lot has that item, and the exit code doesn't change. **Other mistakes in
  the history aren't caught,** such as a price that's too low, or a wrong `sold` or `days_left`.
- If half or more of an item's rows have a price that's far too low, the good rows are the ones that
  are left out. With just 2.49 and 0.24, it's 2.49.
- If the rows that are kept for an item show no sale at all, its lots get no ladder. Each is reported
  with "its item has never sold", so that you can price it by hand.
- Each day's forecast is rounded to whole units, and no fraction is carried to the next day. That's
  rough for items that sell about one a day or fewer.

## Other limits
- Stray quote marks on two rows, such as ditto marks in a column of notes, can make them one valid row.
  That hides a lot, which is then neither planned nor reported.
- A crash of the model that the run recovers from still prints on standard error, though no ladder is
  affected.
- A lot gets no ladder if its sell-by date is more than 365 days away, if its price is 10,000.00 or
  more above salvage, or if it would take over 1 GB to plan. The run carries on.
- A lot's time and memory grow with its units, days and permitted prices multiplied together. 100,000
  units over 30 days at 30 prices take about 2 seconds and 220 MB, depending on demand.
- On a shared shelf, the 1 GB limit is for an item's lots together. Hundreds of lots of one item can
  reach it, even if each is small.
- 5,000 lots with a year's history of 500 items take about 3 seconds. They take about as long with
  `--last-day-off`, and with `--shared-shelf` if they're dated within a week.

## What's proved
A rule that's proved has been shown by the compiler to hold for every input, and not just for those
that a test tried.

The proofs start from the lots, history and options as they were read, and stop at the ladder
that's handed over to be written as CSV. They say nothing about how long a run takes, or about
Python's code. **So the sales, the best return and the promise are proved for the model's forecasts,
and not for what will really sell.** A lot that's forecast to sell out before its date counts as
keeping the promise, and gets no warning.

A *queue* is the lots that are planned together. Without `--shared-shelf`, that's a single lot.

For every ladder that's planned, whatever the model forecasts:
- No price is above the lot's current price, or the day before's.
- No price is below salvage or is zero, and every price has a permitted ending.
- Rounding goes down to the nearest permitted price, or holds the previous one rather than cross
  salvage. The plan chooses among all the permitted prices from the current price down to salvage,
  apart from those above the current price of a lot behind it.
- It starts today, has each day once and in order, and ends only on the sell-by date or when sold out.
- A day sells nothing if a lot ahead still has units that evening. Otherwise it sells what Python
  forecast for that item, day and price, less what the lots ahead sold, or all that remains if that's
  less. That's never negative, and every unit is sold or left.
- Its return is its takings, plus salvage for what's left, less the lot's cost.

For every queue that's planned:
- Its lots are in order of date, and for equal dates of price.
- No lot is dearer than one behind it on the same day.
- No shopper is counted twice. On a day when a lot sells, it and those ahead sell no more than its
  own forecast between them.
- It's the best plan. No ladders that keep these rules would return more in total, and none that
  return as much would sell out more lots. Python's forecasts stop at the stock that it's told of, but
  it's always told of enough to judge those other ladders fairly.

With `--last-day-off`, the promise comes before the return:
- If these rules let every lot in a queue keep the promise, every lot does. The plan is then the best
  of those that keep it.
- Otherwise, each lot that breaks it is as cheap on its sell-by date as salvage, the endings and the
  lots ahead allow. Of all such plans, this one breaks it for the fewest lots, and then returns the
  most.
- A ladder that's printed gets a warning just when it breaks the promise.

For every lot that's been read:
- It's refused if it has no units, is past its date, is dated over 365 days ahead, is priced too far
  above salvage, has no permitted price or can't go as low as a fresher lot on a shared shelf. It's
  then in no queue, so no forecast is made for it. The first of those reasons that's true is the one
  that's found, but that the report gives it is only tested.
- With `--shared-shelf`, it's planned with all its item's lots that aren't refused.
- If it isn't refused, it gets a ladder, unless its queue is too large to total, has a forecast that
  fails or is stopped at run time, as described below. An item is only taken to have no history, or
  never to have sold, if Python said so.
- Python is never asked about more than a million prices at once.
- The search and the return can't panic or overflow.
- In a run that reaches its end, each lot is either printed or reported, once, and the exit code is 1
  just when one got no ladder. Once the model is loaded, lost output is the only error that the
  program stops for, though it could still be killed or panic.

For the history that's been read:
- The rows that are kept for the model are just those priced under 10 times their item's median. Each
  of the others gets a warning, and there are as many warnings as rows left out.

## What's checked at run time
- Each answer from Python must have one forecast for each price, between zero and the units that it
  was told remain. Otherwise no lot in that queue gets a ladder.
- A queue's planning is stopped at 1 GB, or at any panic, and its lots are reported. That limit
  doesn't cover Python's own memory.

## What's only tested
- A crash changes no ladder. The tests kill the real Python process during the first load, during a
  reload, and between and during forecasts. A kill as Python first starts, before it's given anything,
  still ends the run with 2.
- A lot that's refused changes no other lot's ladder, and a queue that fails changes no other item's.
- A queue has each of its lots just once, with equal dates and prices in input order, and lots print in
  input order.
- A lot that's alone in its queue gets the same ladder with and without `--shared-shelf`.
- A report gives the reason that was found, in the right words, and the reason is right when the model
  fails or a lot is too large. A warning names the right lot and discount, or the right item and price.
- Any tie that's left goes to the ladder that keeps a higher price for longer. The whole ladder is
  compared with trying every one, for generated endings and shelf prices, and up to 100 candidates.
  In a queue, such a tie goes to the front lot first, then the second, and so on. The whole plan is
  compared with trying every one, for up to five lots, with and without a promise.
- The model's fit is tried on seasonal histories, and on noisy ones that are drawn from a known demand.
  A higher price is never forecast to sell more. The model hasn't been tried on a real store's sales,
  and its forecasts are rough at prices and ages far from those in the history.
- Forecasts keep to their limits beyond the history's prices and ages, and an item that has never sold
  gets no ladder. Both are tried on generated histories.
- The input is read, the history is given to Python and the rows are written correctly. Unused columns
  change nothing, which is tried on generated ones.

## For programmers
SPEC.md is the owner's brief, and NOTES.md has the rules. Check a change with `stet prove --thorough`
and then `stet test --thorough --scripts`. A run passes through the modules of src/ in this order:

1. `main` reads the `options`, the `lots` and the history, from which `mistyped` leaves out rows. The
   endings, the first day and the promise travel together as the `terms`.
2. `department` goes through the lots, gets each one's answer from `answers`, and gives it to `output`.
   `report` writes a ladder's rows.
3. `queue` refuses or orders a shelf's lots, and `planning` plans them within the memory limit.
4. `lineup` gathers each lot's `outlook`, which holds its forecasts. `forecasts` asks Python for those
   through `demand`, and survives its crashes. demand_curve.py is the model itself.
5. `search` finds the best choices, and `plan` follows them to make each `ladder`. `scores` and the
   files of lemmas are only for the proofs.

A module's tests are beside it, and share the lots and dates in samples.tests. single_lot.tests and
plan.tests compare the planner with slow models. src/command_tests/ runs the whole command, with a file
for each topic, and the scripts in test/ try the built program on crashes and large inputs.
