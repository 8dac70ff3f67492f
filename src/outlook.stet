// What the model forecasts for a lot, and the stocks that each day could then begin with.
//
// A *rung* is a position in the list of candidate prices, which has the highest first. Days are
// counted from 0, which is today.
//
// A day's *stock* is the lot's own units that morning, plus any that lots ahead of it sell that
// day. Those serve the same shoppers first, so a stock is only above the lot's quantity on the day
// that it takes over from a lot that sells out.
must only panic explicitly

part outlook_lemmas

import ./prices { Money }

pub type Outlook {
  pub readonly quantity: Size,
  pub readonly salvage: Money,
  pub readonly candidates: List<Money>,
  // The most that the lot is promised to cost on its sell-by date. It may be below every candidate.
  pub readonly promised: Money,
  // For each day, the units that would sell at each rung, if the stock lasted. There are none for a
  // day when the lot can't be on sale.
  pub readonly demand: List<List<Size>>,
  // Every stock that each day could begin with, apart from none, and then those that could be left.
  pub readonly stocks: List<Set<Size>>,
}
  claim has_sound_amounts(@quantity, @salvage, @candidates)
  claim is_falling(@candidates)
  claim @stocks.size == @demand.size + 1 and @demand.size > 0
  claim every day, forecast in @demand {
    forecast.size == if @stocks[day].is_empty() { 0 } else { @candidates.size }
  }

  claim every listed in @stocks { not listed.has(0) }
  claim every stock in @stocks[@demand.size] { stock <= @quantity }
  claim every day, forecast in @demand {
    leads_to(@quantity, @stocks[day], forecast, @stocks[day + 1])
  }

// The units that would sell on `day` at one of the candidate prices, if the stock lasted.
pub spec fn Outlook.demand_at(self, day: Int, price: Money) -> Int {
  require 0 <= day < @demand.size

  if @candidates.find(price) is some(rung) { @demand[day].get(rung) else 0 } else { 0 }
}

// Says whether this is the day that the lot takes over, in mid-day, from one that sells out. Only
// then does its stock include units of the lots ahead.
//
// It turns the lot's choice of price around. On any other day, the lot may hold its price or go
// lower. On this one, it has waited at its highest price, and mustn't go below the lot ahead.
pub fn Outlook.is_taking_over(self, stock: Size) -> Bool {
  claim result == @takes_over_with(stock)

  stock > @quantity
}

// The same, for claims and spec functions, which don't rely on the code that they check.
pub spec fn Outlook.takes_over_with(self, stock: Size) -> Bool { stock > @quantity }

// Returns the lowest rung that's no cheaper than `price`.
pub fn Outlook.lowest_rung(self, price: Money) -> Size {
  proved require price <= @candidates[0]
  claim result < @candidates.size
  claim every rung, candidate in @candidates { (rung <= result) == (candidate >= price) }

  Size(@candidates.partition_point(candidate => candidate >= price) - 1)
}

// Returns the highest rung that a lot is free to have on `day`. On its sell-by date, that's the
// first to keep the promise, or the last if none does. Only a dearer lot ahead can hold it above
// that.
pub fn Outlook.highest_rung(self, day: Size) -> Size {
  claim result < @candidates.size
  claim every rung, candidate in @candidates {
    (rung < result)
      == (day + 1 >= @demand.size and candidate > @promised and rung + 1 < @candidates.size)
  }

  if day + 1 < @demand.size { return 0 }
  Size(min(@candidates.partition_point(candidate => candidate > @promised), @candidates.size - 1))
}

pub spec fn is_falling(candidates: [Money]) -> Bool {
  every i in 0..candidates.size {
    every j in i + 1..candidates.size { candidates[j] < candidates[i] }
  }
}

// No amount is above the first price, and the whole lot at that price can be counted.
pub spec fn has_sound_amounts(quantity: Size, salvage: Money, candidates: [Money]) -> Bool {
  quantity > 0
    and candidates.size > 0
    and candidates[0].units * quantity <= Int.max_value()
    and every price in candidates { 0 <= salvage <= price <= candidates[0] }
}

// Returns how many of a lot's `quantity` are left, once `demand` is taken from the `stock`.
pub fn left_after(quantity: Size, stock: Size, demand: Size) -> Size {
  Size(min(max(stock - demand, 0), quantity))
}

// Whatever sells from one of the morning's stocks, what's left is one of the evening's, or nothing.
pub spec fn leads_to(
  quantity: Size,
  morning: Set<Size>,
  demand: [Size],
  evening: Set<Size>,
) -> Bool {
  every stock in morning {
    every units in demand {
      if units < stock { evening.has(left_after(quantity, stock, units)) }
    }
  }
}

pub spec fn is_at_most(most: Int, stocks: [Set<Size>]) -> Bool {
  every listed in stocks {
    every stock in listed { stock <= most }
  }
}

// `openings` has the stocks that the lot could go on sale with, for each day to its sell-by date
// and then the day after. `forecast(candidates, days_left, remaining)` gives the units that would
// sell in a day at each rung, where `remaining` is the largest stock that the day could begin with.
pub fn Outlook.gather<E>(
  quantity: Size,
  salvage: Money,
  candidates: [Money],
  promised: Money,
  openings: [Set<Size>],
  forecast: fn([Money], Size, Size) -> List<Size> fails E,
) -> Outlook {
  proved require has_sound_amounts(quantity, salvage, candidates) and is_falling(candidates)
  proved require candidates.size <= prices.max_candidates
  proved require openings.size > 1 and every listed in openings { not listed.has(0) }
  proved require every stock in openings[openings.size - 1] { stock <= quantity }
  claim if succeeds {
    result.quantity == quantity and result.salvage == salvage and result.candidates == candidates
  }

  claim if succeeds { result.promised == promised }
  claim fails == forecast_failed()

  // It covers every day and every opening, and no stock is larger than an opening's.
  claim if succeeds {
    result.stocks.size == openings.size and every day, listed in openings {
      every stock in listed { result.stocks[day].has(stock) }
    }
  }

  claim if succeeds {
    every most: Size {
      if is_at_most(most, openings) { is_at_most(most, result.stocks) }
    }
  }

  claim if succeeds { is_from_model(result) }

  day_count = openings.size - 1
  var demand = List<List<Size>>(), stocks: List<Set<Size>> = [openings[0]]
  prove is_gathered(quantity, candidates, openings, demand, stocks)
  for day in 0..day_count {
    invariant demand.size == day and stocks.size == day + 1
    invariant is_gathered(quantity, candidates, openings, demand, stocks)
    invariant every done, units in demand {
      stocks[done].is_empty() or was_forecast(candidates, day_count - 1 - done, stocks[done], units)
    }

    units: List<Size> = if stocks[day].keys().max() is some(most) {
      call_forecast(candidates, day_count - 1 - day, most, forecast)
    } else {
      []
    }

    next = next_stocks(quantity, stocks[day], units, openings[day + 1])
    proof one_more_day(quantity, candidates, openings, demand, stocks, units, next)
    stocks.push(next)
    demand.push(units)
  }

  proof all_days(quantity, candidates, openings, demand, stocks)
  Outlook { quantity, salvage, candidates, promised, demand, stocks }
}

// A claim can't ask about the calls of a parameter, so they all go through here.
fn call_forecast<E>(
  candidates: [Money],
  days_left: Size,
  remaining: Size,
  forecast: fn([Money], Size, Size) -> List<Size> fails E,
) -> List<Size> {
  proved require candidates.size <= prices.max_candidates

  forecast(candidates, days_left, remaining)
}

pub spec fn forecast_failed() -> Bool { call_forecast failed _ }

// Each day that the lot could be on sale has the model's answer, for the days that are then left.
pub spec fn is_from_model(outlook: Outlook) -> Bool {
  every day, units in outlook.demand {
    outlook.stocks[day].is_empty()
      or was_forecast(outlook.candidates, outlook.demand.size - 1 - day, outlook.stocks[day], units)
  }
}

// The model gave `demand` for these prices and this day, when told the largest of the `stocks`.
spec fn was_forecast(
  candidates: [Money],
  days_left: Int,
  stocks: Set<Size>,
  demand: [Size],
) -> Bool {
  any call_forecast(asked, day, remaining, _) returned answer {
    asked == candidates
      and day == days_left
      and answer == demand
      and stocks.has(remaining)
      and every stock in stocks { stock <= remaining }
  }
}

// Returns the next day's `openings`, and all that could be left of today's `stocks`.
fn next_stocks(
  quantity: Size,
  stocks: Set<Size>,
  demand: [Size],
  openings: Set<Size>,
) -> Set<Size> {
  proved require quantity > 0
  claim never panics
  claim is_next(quantity, stocks, demand, openings, result)

  distinct = Set.of(demand)
  var left = copy openings
  for units in distinct {
    invariant every opening in openings { left.has(opening) }
    invariant every rest in left {
      openings.has(rest) or (0 < rest <= quantity and any stock in stocks { rest <= stock })
    }

    invariant every done in distinct {
      _rest.has(done) or every stock in stocks {
        if done < stock { left.has(left_after(quantity, stock, done)) }
      }
    }

    for stock in stocks {
      invariant every opening in openings { left.has(opening) }
      invariant every rest in left {
        openings.has(rest) or (0 < rest <= quantity and any first in stocks { rest <= first })
      }

      invariant every done in stocks {
        _rest.has(done) or done <= units or left.has(left_after(quantity, done, units))
      }

      if units < stock { left.add(left_after(quantity, stock, units)) }
    }
  }

  prove leads_to(quantity, stocks, demand, left)
  left
}
