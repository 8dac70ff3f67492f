// What the model forecasts for a lot, and the stocks that each day could then begin with.
//
// A *rung* is a position in the list of candidate prices, which has the highest first. Days are
// counted from 0, which is today.
must only panic explicitly

import ./prices { Money }

pub type Outlook {
  pub readonly quantity: Size,
  pub readonly salvage: Money,
  pub readonly candidates: List<Money>,
  // For each day, the units that would sell at each rung, if the stock lasted.
  pub readonly demand: List<List<Size>>,
  // Every stock that each day could begin with, apart from none, and then those that could be left.
  pub readonly stocks: List<Set<Size>>,
}
  claim fits(@quantity, @salvage, @candidates)
  claim is_falling(@candidates)
  claim @stocks.size == @demand.size + 1 and @stocks[0].has(@quantity)
  claim every forecast in @demand { forecast.size == @candidates.size }
  claim every listed in @stocks {
    every stock in listed { 0 < stock <= @quantity }
  }

  claim every day, forecast in @demand { leads_to(@stocks[day], forecast, @stocks[day + 1]) }

// The units that would sell on `day` at one of the candidate prices, if the stock lasted.
pub spec fn Outlook.demand_at(self, day: Int, price: Money) -> Int {
  require 0 <= day < @demand.size

  if @candidates.find(price) is some(rung) { @demand[day][rung] } else { 0 }
}

pub spec fn is_falling(candidates: [Money]) -> Bool {
  every i in 0..candidates.size {
    every j in i + 1..candidates.size { candidates[j] < candidates[i] }
  }
}

// No amount is above the first price, and the whole lot at that price can be counted.
pub spec fn fits(quantity: Size, salvage: Money, candidates: [Money]) -> Bool {
  candidates.size > 0
    and candidates[0].units * quantity <= Int.max_value()
    and every price in candidates { 0 <= salvage <= price <= candidates[0] }
}

// Whatever sells from one of the morning's stocks, what's left is one of the evening's, or nothing.
pub spec fn leads_to(morning: Set<Size>, demand: [Size], evening: Set<Size>) -> Bool {
  every stock in morning {
    every units in demand {
      if units < stock { evening.has(stock - units) }
    }
  }
}

// `forecast(candidates, days_left, remaining)` gives the units that would sell in a day at each
// rung, where `remaining` is the most units that any ladder could have left by then.
pub fn Outlook.gather<E>(
  quantity: Size,
  salvage: Money,
  candidates: [Money],
  day_count: Size,
  forecast: fn([Money], Size, Size) -> List<Size> fails E,
) -> Outlook {
  proved require quantity > 0 and fits(quantity, salvage, candidates) and is_falling(candidates)
  proved require candidates.size <= prices.max_candidates
  claim if succeeds {
    result.quantity == quantity and result.salvage == salvage and result.candidates == candidates
  }

  claim fails == forecast_failed()

  // It covers every day, unless every ladder has sold out sooner.
  claim if succeeds {
    result.demand.size <= day_count
      and (result.demand.size == day_count or result.stocks[result.demand.size].is_empty())
  }

  // Each day's demand is the model's answer for that day.
  claim if succeeds {
    every day, units in result.demand {
      was_forecast(candidates, day_count - 1 - day, result.stocks[day], units)
    }
  }

  var demand = List<List<Size>>(), stocks: List<Set<Size>> = [Set.of([quantity])]
  for day in 0..day_count {
    invariant demand.size == day and stocks.size == day + 1 and stocks[0].has(quantity)
    invariant every units in demand { units.size == candidates.size }

    most = stocks[day].keys().max() else break
    units = call_forecast(candidates, day_count - 1 - day, most, forecast)
    stocks.push(stocks_left(stocks[day], units))
    demand.push(units)
  }

  Outlook { quantity, salvage, candidates, demand, stocks }
}

// A claim can't ask about the calls of a parameter, so they all go through here.
fn call_forecast<E>(
  candidates: [Money],
  days_left: Size,
  remaining: Size,
  forecast: fn([Money], Size, Size) -> List<Size> fails E,
) -> List<Size> {
  proved require candidates.size <= prices.max_candidates

  forecast(candidates, days_left, remaining)
}

pub spec fn forecast_failed() -> Bool { call_forecast failed _ }

// The model gave `demand` for these prices and this day, when told the largest of the `stocks`.
pub spec fn was_forecast(
  candidates: [Money],
  days_left: Int,
  stocks: Set<Size>,
  demand: [Size],
) -> Bool {
  any call_forecast(asked, day, remaining, _) returned answer {
    asked == candidates
      and day == days_left
      and answer == demand
      and stocks.has(remaining)
      and every stock in stocks { stock <= remaining }
  }
}

fn stocks_left(stocks: Set<Size>, demand: [Size]) -> Set<Size> {
  claim never panics
  claim leads_to(stocks, demand, result)
  claim every rest in result {
    rest > 0 and any stock in stocks { rest <= stock }
  }

  distinct = Set.of(demand)
  var left = Set<Size>()
  for units in distinct {
    invariant every done in distinct {
      _rest.has(done) or every stock in stocks {
        if done < stock { left.has(stock - done) }
      }
    }

    for stock in stocks {
      invariant every done in stocks { _rest.has(done) or done <= units or left.has(done - units) }

      if units < stock { left.add(stock - units) }
    }
  }

  left
}
