# Notes

## Open questions about the spec
- **Does clearing a lot come before its return?** "Clears the lot at the best return" is read as yes.
  Of the ladders that sell every unit, the one with the best return wins, even if a ladder that left
  some for salvage would bring in more. Only when none sells out does return alone decide.
- **What if today's price can't be rounded?** At 1.20, with salvage of 1.10 and endings of 99 and 49,
  rounding crosses salvage, and holding 1.20 would break the rule on endings. Such a lot gets no
  ladder and is reported, and so is one that's already priced below salvage.
- **May a price equal salvage?** The spec says both "stay above" and "no price falls below". It may.
- **Do two lots of one item share its shoppers?** Each is planned as if it were alone on the shelf,
  so their forecasts together may be too high.

## Rules that must always hold
1. A price never goes up, from today's shelf price or from the day before.
2. Nothing is priced below its salvage value, or given away free.
3. Every price ends in one of the store's endings. Rounding goes down to the nearest one, and if
   that would cross salvage, the previous price is held.
4. A day's forecast is never negative, and never more than the units that remain.
5. A ladder clears its lot if any ladder can, and no other that does brings in more. If none can,
   no other ladder brings in more.
6. A crash of the model doesn't lose or change a ladder. A lot that gets no ladder is always reported.
