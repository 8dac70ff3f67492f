# Reviews

## 2027-01-07, at 4bf9165
Two bugs were found, and neither is in the search. Every example here is run with
`--endings 99,49,29 --today 2027-01-07`, and a lot is written as a row under
`lot,item,quantity,cost,salvage,price,sell_by`.

### What was tried
- About 9,700 small queues, with and without `--shared-shelf` and `--last-day-off`, against a separate
  program that tries every plan. All the ladders, ties, returns, warnings and exit codes agreed.
- Odd CSV, names, amounts, dates, options and time zones. Files that are cut short, doubled, linked or
  piped, the program piped into itself, and a full disk.
- Killing Python up to 60 times in a run, with several signals, which changed no ladder. A slow reader
  of 20,000 warnings and reports, which lost none.
- Departments of up to 30,000 lots, 3.6 million rows of history, and lots up to the 1 GB limit.
- Lifelike and mistyped histories, and 20,000 extreme ones, none of which broke the fit.

### Bugs
**1. Busy weekends in the history become a rush on the sell-by date, so the lot isn't marked down.**
Kale comes every Monday with 13 days left, and is gone in a week. For a year it has sold 20 on each
weekday and 30 on each day of the weekend, always at 2.49:

    echo item,price,days_left,sold > history.csv
    for week in $(seq 52); do
      printf 'kale,2.49,%s\n' 13,20 12,20 11,20 10,20 9,20 8,30 7,30
    done >> history.csv

- *Input:* the lot `A,kale,300,0.90,0.25,2.49,2027-01-07`, which is on its last day.
- *Right answer:* a markdown, and some tens sold. No day in the year sold over 30, and nothing shows
  what happens in the last week. With 23 sold on every day, it's 1.99, 31 sold and a return of -141.06.
- *What it did:* `A,kale,2027-01-07,2.49,300,0,477.00`, with exit 0 and no warning. Given enough
  stock, it forecasts 10,261 in that one day at full price.

More history makes it worse, since 8 such weeks give 268 a day. A shorter life doesn't escape it: with
9 down to 3 days left, a year gives 328. README.md calls forecasts "rough" at ages far from the
history's, but this is hundreds of times too high, on just the lot that the program is there for.

**2. Two unused columns with the same name stop the run.** This one is minor, and it isn't silent.
- *Input:* the header `lot,item,quantity,cost,salvage,price,sell_by,note,note` and the row
  `A,lettuce,20,0.90,0.25,2.49,2027-01-08,a,b`, with example/history.csv.
- *Right answer:* the same ladder as without those two. NOTES.md says "Other columns are ignored."
- *What it did:* exit 2, with "two columns have the same name, on line 1". So does such a history.

### For the owner to decide
Each of these keeps the rules as they're written, but could hurt a user. The lettuce has
example/history.csv.
- **Should other lots be dumped to keep a small lot's promise?** Take
  `A,lettuce,100,0.90,0.25,2.49,2027-01-09` and `B,lettuce,2,0.90,1.80,2.49,2027-01-10`, with
  `--shared-shelf --last-day-off 30`. B can't go 30% off, so A is cut to 0.49 to let B's 2 units sell
  a day early. A's return falls from 16.84 to -22.50, with no warning. Rule 14 asks for that, but
  README.md only mentions a lower return for B.
- **Should a lot that can't go low enough be named even if it's forecast to sell out first?**
  `A,lettuce,60,0.90,1.25,2.49,2027-01-10` with `--last-day-off 50` is planned to sell its last 25
  units on the 9th, and gets no warning. If one is left on the 10th, the advertisement is false.
- **Is exit 0 right for a broken promise?** NOTES.md asks this already. With
  `A,lettuce,80,0.90,1.80,2.49,2027-01-08` ahead of `B,lettuce,20,0.90,0.25,2.49,2027-01-08` and the
  first case's options, both end just 20% off, and a script that checks the exit code won't know. If
  standard error can't be written, a warning is lost and the code is still 0.
- **Should a wild row of history be refused or reported?** 180 days of 10 sold at 2.49 and 180 of 30
  at 1.49, all with 2 days left, send `A,kale,120,0.90,0.25,2.49,2027-01-10` to 1.49, where it sells
  out. One more row, `kale,249,2,10`, with the point left out, holds it at 2.49 to the end. It's then
  forecast to sell 20 a day, which is twice what that price has ever sold, and there's no warning.
- **Should one cheap fresh unit pull down a whole shelf?** With `--shared-shelf`,
  `B,lettuce,1,0.90,0.25,0.49,2027-01-11` takes `A,lettuce,20,0.90,0.25,2.49,2027-01-08` from a return
  of 30.00 to -8.20, with no warning.
- **Should a lot that's too large be given up sooner?** A million units at 9.99 over 60 days, with ten
  endings and demand to match, held up the run for 75 seconds before it reached 1 GB and was reported.
