# Notes

## Rules that must always hold
1. A price never goes up, from today's shelf price or from the day before.
2. Nothing is priced below its salvage value, or given away free. A price may equal salvage.
3. Every price ends in one of the store's endings. Rounding goes down to the nearest one, and if
   that would cross salvage, the previous price is held.
4. A day's forecast is never negative, and never more than the units that remain.
5. Of the ladders that keep all these rules, none would return more for a queue than those that are
   printed, counting salvage for what's left. None that return as much would sell out more lots. A
   queue is an item's lots with `--shared-shelf`, and otherwise one lot.
6. An occasional crash of the model doesn't lose or change a ladder.
7. Every lot gets a ladder, or else is reported, in input order, for the first of these reasons that's
   true. The first six refuse just that lot, which is then in no queue and affects no other lot. The
   rest apply to every lot in its queue, and to no other.
   - It has no units.
   - Its date has passed.
   - Its date is over 365 days ahead, however soon it would sell out.
   - Its price is 10,000.00 or more above salvage.
   - It has no permitted price, as when it's already priced below salvage, or is at 1.20 with salvage
     of 1.10 and endings of 99 and 49.
   - It can't go as low as a fresher lot on a shared shelf.
   - Its queue is too large to total, since its value at current prices overflows 64 bits of cents, or
     it has over 2^56 units.
   - Its item has no history, or the rows that are kept for it show no sale.
   - A forecast for its queue fails, or the queue takes over 1 GB to plan, whichever happens first.

With `--shared-shelf`:

8. No lot is dearer than one behind it in its item's queue, on any day when both have a row.
9. No shopper is counted twice. A lot sells nothing while one ahead has units left that evening.
   After that, it sells its own forecast less what the lots ahead sold that day, if it has that many.

With `--last-day-off`:

10. A lot that has a row on its sell-by date is then at least that much below its price in the lots
    file, even if it's still waiting its turn. That's so whenever any ladders could keep both this
    promise and rules 1 to 4, 8 and 9.
11. Otherwise, as few lots as possible break the promise. Each that does has the lowest price on that
    day that those rules allow, and is named on standard error. It keeps its ladder and its place on
    a shared shelf, and doesn't change the exit code. So rule 8 can make a lot of the same date that's
    behind it break the promise too.

Of the forecasts and the input:

12. A higher price is never forecast to sell more.
13. Beyond the ages in an item's history, its forecast doesn't change with age.
14. Beyond its prices, a forecast starts from the unrounded one at that end, and price has its fitted
    effect or 1.5 times the default, whichever is weaker.
15. A row of history that's priced at 10 or more times its item's median is left out. It's always named
    on standard error, once, and plays no part in the fit or in the history's prices and ages.
16. Columns that aren't used never change an answer.

## Other rules
Ladders:
- The first day may already be a markdown, and the sell-by date is a selling day.
- Cost is already spent, so it changes the return that's shown but never a price.

The model:
- It's asked once for each day that a lot could be on sale, and is told the most units that could
  remain that morning. In a queue, those include the units of lots ahead that could sell out that day.
  A ladder that has fewer left sells at most those.
- Where an item's history doesn't show how price affects it, price has its default effect. Where it
  doesn't show how age does, age is taken not to matter. The shorter the history, and the more its
  days vary, the closer the forecasts stay to those defaults.
- Where the default effect of price replaces a fit that rose with the price, age's effect is fitted
  again with that default held in place, and the curve matches the history's total sales.
- A forecast that crashes the model is tried three times in all, and then it fails. An exception or an
  impossible forecast isn't tried again.
- The model is loaded before anything is printed, and that's tried three times too. If it can't be
  loaded, or Python itself can't first be started, the run stops with 2 and says so.
- If the runtime's helper process, which restarts Python, is killed, the run may end with 101.
- The model has no time limit, so if it hangs, the run waits for ever.

Input and output:
- Items are matched by their exact names.
- An item's median price is taken once, over all its rows. Rows that are left out are named in input
  order, once both files have been read and before the model is loaded.
- A bad cell, a lot that's listed twice or one whose value overflows 64 bits of cents stops the run
  before anything is printed. So does a needed column that appears twice, even with spaces around it.
- A row whose needed cells are all empty is skipped, whatever else it has. The whole file still has
  to be valid CSV in UTF-8, including its unused columns.
- If an option is given twice, the last one counts, so all the endings have to be in one list.
- A name that a spreadsheet would run as a formula is printed with a ' before it. Such a row, and one
  with a negative return, has its cells in quotes.
