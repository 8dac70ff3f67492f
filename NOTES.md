# Notes

## Rules that must always hold
1. A price never goes up, from today's shelf price or from the day before.
2. Nothing is priced below its salvage value, or given away free. A price may equal salvage.
3. Every price ends in one of the store's endings. Rounding goes down to the nearest one, and if
   that would cross salvage, the previous price is held.
4. A day's forecast is never negative, and never more than the units that remain.
5. No ladder that keeps rules 1 to 3 would return more than the one that's printed, counting salvage
   for what's left. None that returns as much would sell out where it doesn't. With `--shared-shelf`,
   rule 11 takes this one's place. With `--last-day-off`, rule 16 does.
6. An occasional crash of the model doesn't lose or change a ladder. A lot that gets no ladder is
   always reported.
7. A higher price is never forecast to sell more.
8. A lot that's dated over 365 days ahead is reported without being planned, however soon it would
   sell out, and changes no other lot's ladder. Exactly 365 is planned.

With `--shared-shelf`:

9. No lot is dearer than one behind it in its item's queue, on any day when both have a row.
10. No shopper is counted twice. A lot sells nothing while one ahead has units left that evening.
    After that, it sells its own forecast less what the lots ahead sold that day, if it has that many.
11. No ladders that keep these rules would return more for an item than those that are printed. None
    that return as much would sell out more lots. With `--last-day-off`, rule 16 replaces this.
12. An item with just one lot in its queue gets the same ladder as without the option.
13. A lot that's refused for its units, date or price isn't in the queue, and affects no other lot.

With `--last-day-off`:

14. A lot that has a row on its sell-by date is then at least that much below its price in the lots
    file, even if it's still waiting its turn. That's so whenever any ladders could keep both this
    promise and the rules above.
15. Otherwise, as few lots as possible break the promise. Each that does has the lowest price on that
    day that the rules above allow, and is named on standard error. It keeps its ladder and its place on
    a shared shelf, and doesn't change the exit code. So rule 9 can make a lot of the same date that's
    behind it break the promise too.
16. Of the ladders that keep all these rules, none would return more than those that are printed, and
    none that return as much would sell out more lots.

Of the input, with or without those options:

17. Beyond the ages in an item's history, its forecast doesn't change with age.
18. Beyond its prices, a forecast starts from the unrounded one at that end, and price has its fitted
    effect or 1.5 times the default, whichever is weaker. Neither this rule nor rule 17 changes the
    fit, or any forecast within the history's prices and ages.
19. A row of history that's priced at 10 or more times its item's median is left out. It's always named
    on standard error, once, and plays no part in the fit or in the history's prices and ages.
20. If the rows that are kept for an item show no sale, none of its lots gets a ladder.
21. Columns that aren't used never change an answer.

## Other rules
- The first day may already be a markdown, and the sell-by date is a selling day.
- Of ladders that tie under rule 5, 11 or 16, the one that keeps a higher price for longer wins. In a
  queue, that goes for the front lot first, then the second, and so on.
- Cost is already spent, so it changes the return that's shown but never a price.
- Each day's forecast is rounded to whole units, and no fraction is carried to the next day.
- The model is asked once for each day that a lot could be on sale, and is told the most units that
  could remain that morning. In a queue, those include the units of lots ahead that could sell out
  that day. A ladder that has fewer left sells at most those.
- Where an item's history doesn't show how price affects it, 10% off is taken to sell about 16% more.
  Where it doesn't show how age does, age is taken not to matter. The shorter the history, and the
  more its days vary, the closer the forecasts stay to those defaults.
- Where the default effect of price replaces a fit that rose with the price, age's effect is fitted
  again with that default held in place, and the curve matches the history's total sales.
- An item's median price is taken once, over all its rows. Rows that are left out are named in input
  order, once both files have been read and before the model is loaded.
- A lot gets no ladder if it has no units, its date has passed or its item has no history. Items are
  matched by their exact names.
- A lot with no permitted price gets no ladder, as when it's already priced below salvage, or is at
  1.20 with salvage of 1.10 and endings of 99 and 49.
- A lot that's priced 10,000.00 or more above salvage gets no ladder, nor does one whose queue
  takes over 1 GB to plan.
- An item's lots are too large to total if their value at current prices overflows 64 bits of cents,
  or they have over 2^56 units. That's found before the model is asked, so it's reported ahead of
  having no history or never having sold.
- A lot is reported for one reason. Having no units comes first, then its date, its price, being
  unable to go as low as a fresher lot, and its history, whether that's missing or shows no sale.
- Lots are reported in input order, even when their whole queue fails.
- A forecast that crashes the model is tried three times in all, and then its lot gets no ladder,
  nor does any other in its queue. An exception or an impossible forecast isn't tried again.
- The model is loaded before anything is printed, and that's tried three times too. If it can't be
  loaded, or Python itself can't first be started, the run stops with 2 and says so.
- If the runtime's helper process, which restarts Python, is killed, the run may end with 101.
- The model has no time limit, so if it hangs, the run waits for ever.
- A bad cell, a lot that's listed twice or one whose value overflows 64 bits of cents stops the run
  before anything is printed. So does a needed column that appears twice, even with spaces around it.
- A row whose needed cells are all empty is skipped, whatever else it has. The whole file still has
  to be valid CSV in UTF-8, including its unused columns.
- If an option is given twice, the last one counts, so all the endings have to be in one list.
- A name that a spreadsheet would run as a formula is printed with a ' before it. Such a row, and one
  with a negative return, has its cells in quotes.
