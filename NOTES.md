# Notes

## Open questions about the spec
- **Does clearing a lot come before its return?** "Clears the lot at the best return" is read as yes.
  Of the ladders that sell every unit, the one with the best return wins, even if a ladder that left
  some for salvage would bring in more. Only when none sells out does return alone decide.
  That can be costly: 34 of the example's lettuces on their last day all go at 0.49 and lose 13.94,
  where 1.49 would leave 16 for salvage and make 0.22.
- **Should a forecast keep parts of a unit?** Each day's is rounded to whole units, which misleads for
  slow items. One that sells 0.4 a day at 4.99 is forecast to sell none there, and one a day at 3.99,
  so four units with ten days to go are marked down for nothing. The alternative is to carry the
  fractions from day to day.
- **What if today's price can't be rounded?** At 1.20, with salvage of 1.10 and endings of 99 and 49,
  rounding crosses salvage, and holding 1.20 would break the rule on endings. Such a lot gets no
  ladder and is reported, and so is one that's already priced below salvage.
- **May a price equal salvage?** The spec says both "stay above" and "no price falls below". It may.
- **What if an item clearly sold more at higher prices,** as when it was dearest in a busy season? Its
  price is taken to have no effect, so it's never marked down, even if most of a lot will be left.
  The alternative is to mark it down as if its history showed nothing about price (see Other rules).
- **Do two lots of one item share its shoppers?** Each is planned as if it were alone on the shelf,
  so three lots of an item that sells 13 a day are forecast to sell 39, and are marked down too little.
- **What if the model keeps crashing?** Rule 6 is read as being about occasional crashes. A load or a
  forecast is given up after three in a row. Nor can the program recover if Python is killed as it
  first starts, since the runtime does that before main. Each case is reported (see Other rules).
  If the runtime's own helper process, which restarts Python, is killed, the run ends with 101.
- **What if the model hangs?** It has no time limit, since a long history makes it slow, so the run
  waits for ever. The alternative is a limit after which the lot is reported.
- **How large may a lot be?** The spec sets no limit, but without one a mistyped price, quantity or
  date could use up memory and end the run. A lot that takes over 1 GB to plan is reported instead,
  though that can take over two minutes, as for a slow item that's dated 9999-12-31. So is a lot whose
  price is 10,000.00 or more above its salvage value, since the model could run out of memory.

## Rules that must always hold
1. A price never goes up, from today's shelf price or from the day before.
2. Nothing is priced below its salvage value, or given away free.
3. Every price ends in one of the store's endings. Rounding goes down to the nearest one, and if
   that would cross salvage, the previous price is held.
4. A day's forecast is never negative, and never more than the units that remain.
5. A ladder clears its lot if any ladder can, and no other that does brings in more. If none can,
   no other ladder brings in more.
6. A crash of the model doesn't lose or change a ladder. A lot that gets no ladder is always reported.

## Other rules
- The first day may already be a markdown, and the sell-by date is a selling day.
- Of ladders that are equally good, the one that keeps a higher price for longer wins.
- Cost is already spent, so it changes the return that's shown but never a price.
- A higher price is never forecast to sell more.
- The model is asked once for each day of a lot, and is told the most units that could remain by
  then. A ladder that has fewer left sells at most those.
- Where an item's history doesn't show how price affects it, 10% off is taken to sell about 16% more.
  Where it doesn't show how age does, age is taken not to matter. The shorter the history, and the
  more its days vary, the closer the forecasts stay to those defaults.
- A lot gets no ladder if it has no units, its date has passed or its item has no history. Items are
  matched by their exact names.
- A forecast that crashes the model is tried three times in all, and then its lot gets no ladder. An
  exception or an impossible forecast isn't tried again.
- The model is loaded before anything is printed, and that's tried three times too. If it can't be
  loaded, or Python itself can't be started, the run stops with 2 and says so.
- A bad cell, a lot that's listed twice or one whose value overflows 64 bits of cents stops the run
  before anything is printed. Other columns are ignored.
- If an option is given twice, the last one counts, so all the endings have to be in one list.
- A name that a spreadsheet would run as a formula is printed with a ' before it. Such a row, and one
  with a negative return, has its cells in quotes.
