# Reviews

## 2027-01-07, at 4bf9165
Two bugs were found, and neither is in the search. Every example here is run with
`--endings 99,49,29 --today 2027-01-07`, and a lot is written as a row under
`lot,item,quantity,cost,salvage,price,sell_by`.

### What was tried
- About 9,700 small queues, with and without `--shared-shelf` and `--last-day-off`, against a separate
  program that tries every plan. All the ladders, ties, returns, warnings and exit codes agreed.
- Odd CSV, names, amounts, dates, options and time zones. Files that are cut short, doubled, linked or
  piped, the program piped into itself, and a full disk.
- Killing Python up to 60 times in a run, with several signals, which changed no ladder. A slow reader
  of 20,000 warnings and reports, which lost none.
- Departments of up to 30,000 lots, 3.6 million rows of history, and lots up to the 1 GB limit.
- Lifelike and mistyped histories, and 20,000 extreme ones, none of which broke the fit.

### Bugs
**1. Busy weekends in the history become a rush on the sell-by date, so the lot isn't marked down.**
Kale comes every Monday with 13 days left, and is gone in a week. For a year it has sold 20 on each
weekday and 30 on each day of the weekend, always at 2.49:

    echo item,price,days_left,sold > history.csv
    for week in $(seq 52); do
      printf 'kale,2.49,%s\n' 13,20 12,20 11,20 10,20 9,20 8,30 7,30
    done >> history.csv

- *Input:* the lot `A,kale,300,0.90,0.25,2.49,2027-01-07`, which is on its last day.
- *Right answer:* a markdown, and some tens sold. No day in the year sold over 30, and nothing shows
  what happens in the last week. With 23 sold on every day, it's 1.99, 31 sold and a return of -141.06.
- *What it did:* `A,kale,2027-01-07,2.49,300,0,477.00`, with exit 0 and no warning. Given enough
  stock, it forecasts 10,261 in that one day at full price.

More history makes it worse, since 8 such weeks give 268 a day. A shorter life doesn't escape it: with
9 down to 3 days left, a year gives 328. README.md calls forecasts "rough" at ages far from the
history's, but this is hundreds of times too high, on just the lot that the program is there for.

**2. Two unused columns with the same name stop the run.** This one is minor, and it isn't silent.
- *Input:* the header `lot,item,quantity,cost,salvage,price,sell_by,note,note` and the row
  `A,lettuce,20,0.90,0.25,2.49,2027-01-08,a,b`, with example/history.csv.
- *Right answer:* the same ladder as without those two. NOTES.md says "Other columns are ignored."
- *What it did:* exit 2, with "two columns have the same name, on line 1". So does such a history.

### For the owner to decide
Each of these keeps the rules as they're written, but could hurt a user. The lettuce has
example/history.csv.
- **Should other lots be dumped to keep a small lot's promise?** Take
  `A,lettuce,100,0.90,0.25,2.49,2027-01-09` and `B,lettuce,2,0.90,1.80,2.49,2027-01-10`, with
  `--shared-shelf --last-day-off 30`. B can't go 30% off, so A is cut to 0.49 to let B's 2 units sell
  a day early. A's return falls from 16.84 to -22.50, with no warning. Rule 14 asks for that, but
  README.md only mentions a lower return for B.
- **Should a lot that can't go low enough be named even if it's forecast to sell out first?**
  `A,lettuce,60,0.90,1.25,2.49,2027-01-10` with `--last-day-off 50` is planned to sell its last 25
  units on the 9th, and gets no warning. If one is left on the 10th, the advertisement is false.
- **Is exit 0 right for a broken promise?** NOTES.md asks this already. With
  `A,lettuce,80,0.90,1.80,2.49,2027-01-08` ahead of `B,lettuce,20,0.90,0.25,2.49,2027-01-08` and the
  first case's options, both end just 20% off, and a script that checks the exit code won't know. If
  standard error can't be written, a warning is lost and the code is still 0.
- **Should a wild row of history be refused or reported?** 180 days of 10 sold at 2.49 and 180 of 30
  at 1.49, all with 2 days left, send `A,kale,120,0.90,0.25,2.49,2027-01-10` to 1.49, where it sells
  out. One more row, `kale,249,2,10`, with the point left out, holds it at 2.49 to the end. It's then
  forecast to sell 20 a day, which is twice what that price has ever sold, and there's no warning.
- **Should one cheap fresh unit pull down a whole shelf?** With `--shared-shelf`,
  `B,lettuce,1,0.90,0.25,0.49,2027-01-11` takes `A,lettuce,20,0.90,0.25,2.49,2027-01-08` from a return
  of 30.00 to -8.20, with no warning.
- **Should a lot that's too large be given up sooner?** A million units at 9.99 over 60 days, with ten
  endings and demand to match, held up the run for 75 seconds before it reached 1 GB and was reported.

## 2027-01-07, a second look, at 52bf288
No new bug was found. The code is as it was at 4bf9165, so the two above are still open. The options
and the way that a lot is written are as above.

### What was tried
- Planning 2,000 lots of 400 items, and then again on each of the next 7 days from the stock and price
  that their ladders had reached. Each new ladder was the rest of the old one, with and without
  `--shared-shelf`. Shuffling the rows changed nothing, where no lots of an item had the same date.
- Signals to the program itself and to its whole group, in mid-run. Each that ended it left a true
  start of the output, a failing status and no Python behind. Pausing it changed no ladder.
- Both outputs in one pipe, pipes that don't block, and a reader that stalls for 30 seconds. No row or
  warning was lost or torn.
- An empty or misleading environment, Python files in the current folder, closed standard streams, a
  link on the PATH, one core, and 40 runs at once.
- What spreadsheets save: blank rows and columns, CR line ends, Latin-1, times in dates, extra decimal
  places, and columns named `id` or ` price`. Each was read rightly or refused with the reason.
- Up to 100,000 lots of one item on a shelf, 12 queues in one run that each reach 1 GB, and 100 endings.
  A history of 15 million rows took 45 seconds and 4 GB, and a million rows of one item took 13 seconds.
- The limits of the forecasts that README.md and NOTES.md name, which gave the first four cases below.

### For the owner to decide
Each of these keeps the rules as they're written, but could hurt a user. All but the last are silent.
- **Should a forecast far above anything in the history be capped or reported?** Produce is often
  cheapest in its busy season, and the model credits all those sales to the price. With 270 rows of
  `berries,3.99,1,20` and 90 of `berries,3.79,1,60`, the lot `A,berries,1000,2.00,0.50,3.99,2027-01-07`
  is cut to 2.99 and "sells out" in one day, for +990.00. At 1.99 it would "sell" 100,000. This is like
  bug 1 but for price, so try it when that's mended. README.md only describes items that are dearest
  in season.
- **Should a long history that shows no effect of price be thrown away?** Take 180 rows of
  `herbs,2.49,1,20`, and 180 at 2.99, of which 16 sold 21 and the rest 20.
  `A,herbs,100,1.00,0.10,2.99,2027-01-08` rightly stays at 2.99. If 17 sold 21, that one unit in 7,217
  brings in the default effect, and the lot drops to 1.99 on both days, to "sell" 30 a day. If it
  really sells 20, the markdown loses 40.00.
- **Should an item that has sold nothing be left at full price?** With the one row `figs,3.49,2,0`,
  `A,figs,20,1.00,0.10,3.49,2027-01-09` is forecast to sell none at any price, so it's never marked
  down and all goes for salvage. If that day sold 1, it's cut to 2.49 at once.
- **Should fractions of a unit be carried to the next day?** With 180 rows of `squash,4.99,5,1` and 120
  of `squash,4.99,5,0`, 0.6 a day is rounded to 1. So `A,squash,10,2.00,0.50,4.99,2027-01-17` "sells
  out" at full price on the 16th, when 4 would be left. Even `--last-day-off 30` plans no markdown.
- **Should the order of two rows decide the return?** With `--shared-shelf` and example/history.csv,
  `A,lettuce,40,0.90,1.80,2.49,2027-01-08` and then `B,lettuce,40,0.90,0.00,2.49,2027-01-08` return
  13.11, and all of B is thrown away. With B's row first they return 59.60. Neither is older, so
  rotation doesn't call for either order.
- **Should a cell with a line break in it be reported?** In a file that's edited by hand, with an unused
  `note` column last, a ditto mark (`"`) on each of two rows makes the second row part of the first's
  note. That's valid CSV, so the second lot is neither printed nor reported, and the exit code is 0.
- **Should `--endings 9` be refused?** It's read as 09, and not as any price that ends in 9. So with
  example/history.csv, `A,lettuce,5,0.90,0.25,2.49,2027-01-08` is cut to 2.09, though it would sell
  out at 2.49.
- **Should a shared shelf cope with a lot for each case?** With the history `apples,4.99,3,3000` and the
  ten endings from 09 to 99, take 600 lots of 20 to 40 units, each like
  `1,apples,21,2.50,0.50,4.99,2027-01-13`. They reach 1 GB, so none gets a ladder, and each report says
  to check its price, quantity and date. As one lot, 18,000 units take 13 MB. README.md's guide to size
  leaves out the number of lots.
