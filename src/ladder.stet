// A lot's price for each day, from today until it sells out or reaches its sell-by date.
must only panic explicitly

import time
import ./lots { Lot }
import ./outlook { Outlook, was_forecast }
import ./prices { Ending, Money, is_permitted }
import ./search { Strategy }

// `sold` is the day's forecast, and `left` is what then remains.
pub data Step { date: time.Date, price: Money, sold: Size, left: Size }

pub type Ladder {
  pub readonly lot: Lot,
  endings: List<Ending>,
  pub readonly steps: List<Step>,
  pub readonly outlook: ProofOnly<Outlook>,
}
  // A price never goes up.
  claim every step in @steps { step.price <= @lot.price }
  claim never_rises(@steps)

  // Nothing is priced below salvage or given away, and every price has a permitted ending.
  claim every step in @steps { step.price >= @lot.salvage and step.price > 0 }
  claim every step in @steps { is_permitted(step.price, @endings) }

  // A day never sells more than remains, and every unit is either sold or left.
  claim accounts_for(@lot.quantity, @steps)

  // It has a first day, and no day with nothing to sell.
  claim @steps.size > 0
  claim every step in @steps { step.sold + step.left > 0 }

  // A day sells what's forecast for that day and that price, or all that remains if that's less.
  claim every day, step in @steps { sells_forecast(@outlook, day, step) }

  // Its totals can't overflow.
  claim @lot.is_countable()

spec fn never_rises(steps: [Step]) -> Bool {
  every i in 1..steps.size { steps[i].price <= steps[i - 1].price }
}

spec fn accounts_for(quantity: Int, steps: [Step]) -> Bool {
  every i, step in steps {
    step.sold + step.left == if i == 0 { quantity } else { steps[i - 1].left }
  }
}

spec fn sells_forecast(outlook: Outlook, day: Int, step: Step) -> Bool {
  0 <= day < outlook.demand.size and any rung, price in outlook.candidates {
    price == step.price and step.sold == min(outlook.demand[day][rung], step.sold + step.left)
  }
}

spec fn has_price(lot: Lot, endings: [Ending]) -> Bool {
  any price: Money {
    lot.salvage <= price <= lot.price and is_permitted(price, endings)
  }
}

pub table Unplannable | message: LogLine {
  no_units            | "it has no units"
  expired             | "its sell-by date has passed"
  no_price            | "no permitted price lies between its salvage value and its current price"
}

Unplannable is Shown {
  fn text(self) -> LogLine { @message }
}

// `forecast(candidates, days_left, remaining)` gives the units that would sell in a day at each
// candidate price. `days_left` is 0 on the sell-by date.
pub fn Ladder.plan<E>(
  lot: Lot,
  endings: [Ending],
  today: time.Date,
  forecast: fn([Money], Size, Size) -> List<Size> fails E,
) -> Ladder {
  proved require lot.is_countable()
  claim if succeeds { result.lot == lot and result.endings == endings }

  // It starts today, and has each day once, in order.
  claim if succeeds {
    every day, step in result.steps { time.days_between(today, step.date) == day }
  }

  // It never stops while there are units to sell and days to sell them in, and never runs late.
  claim if succeeds {
    result.steps.last() is some(last) and (last.left == 0 or last.date == lot.sell_by)
  }

  claim if succeeds {
    every step in result.steps { today <= step.date <= lot.sell_by }
  }

  // Its forecasts are the model's own answers, each for the days that are then left.
  claim if succeeds {
    every day, demand in result.outlook.demand {
      was_forecast(
        result.outlook.candidates,
        time.days_between(today, lot.sell_by) - day,
        result.outlook.stocks[day],
        demand,
      )
    }
  }

  // A lot is refused just when the reason that's given is true.
  claim (fails Unplannable.no_units) == (lot.quantity == 0)
  claim (fails Unplannable.expired) == (lot.quantity > 0 and lot.sell_by < today)
  claim (fails Unplannable.no_price)
    == (lot.quantity > 0 and today <= lot.sell_by and not has_price(lot, endings))

  if lot.quantity == 0 { fail Unplannable.no_units }
  if lot.sell_by < today { fail Unplannable.expired }
  candidates = prices.candidates(lot.price, lot.salvage, endings)
  if candidates.is_empty() { fail Unplannable.no_price }

  dates = today.through(lot.sell_by)
  outlook = Outlook.gather(lot.quantity, lot.salvage, candidates, dates.size, forecast)
  strategy = Strategy.find(outlook)
  var steps = List<Step>(), rung: Size = 0, left = lot.quantity
  for day, date in dates {
    invariant steps.size == day
    invariant left == if day == 0 { lot.quantity } else { steps[day - 1].left }
    invariant if day > 0 {
      rung < candidates.size and steps[day - 1].price == candidates[rung]
    }

    invariant every i, step in steps { step.date == dates[i] and candidates.has(step.price) }
    invariant left > 0 and every step in steps { step.sold + step.left > 0 }
    invariant day < strategy.outlook.stocks.size and strategy.outlook.stocks[day].has(left)
    invariant every i, step in steps { sells_forecast(strategy.outlook, i, step) }

    (chosen, sold) = strategy.choose(day, left, rung)
    rung = chosen
    left -= sold
    steps.push(Step { date, price: candidates[rung], sold, left })
    if left == 0 { break }
  }

  Ladder { lot, endings, steps, outlook: proof_only(strategy.outlook) }
}

// The takings, plus salvage for what's left, less what the whole lot cost.
pub fn Ladder.expected_return(self) -> Money {
  claim never panics

  // Each unit that's sold gains its price less its cost, and each other one its salvage less that.
  spec units_sold = @steps.sum(step => step.sold)
  claim result.units
    == @steps.sum(step => step.price.units * step.sold)
      - @lot.cost.units * units_sold
      + (@lot.salvage.units - @lot.cost.units) * (@lot.quantity - units_sold)

  proof adds_up(@lot.quantity, @steps, @steps.size)
  proof takings_fit(@steps, @lot.price)
  prove @lot.price.units * @lot.quantity <= Int.max_value()
  prove @steps.sum(step => step.sold) <= @lot.quantity
  prove @lot.price.units * @steps.sum(step => step.sold) <= @lot.price.units * @lot.quantity
  prove @steps.sum(step => step.price.units * step.sold) <= Int.max_value()
  prove every step in @steps { 0 <= step.price.units * step.sold }
  left = @steps.last()?.left else @lot.quantity
  @steps.sum(step => step.price * step.sold) + @lot.salvage * left - @lot.cost * @lot.quantity
}

proof fn adds_up(quantity: Int, steps: [Step], count: Int) {
  require accounts_for(quantity, steps), 0 < count <= steps.size
  claim steps[..count].sum(step => step.sold) + steps[count - 1].left == quantity

  if count > 1 { adds_up(quantity, steps, count - 1) }
}

proof fn takings_fit(steps: [Step], top: Money) {
  require every step in steps { 0 <= step.price <= top }
  claim 0
    <= steps.sum(step => step.price.units * step.sold)
    <= top.units * steps.sum(step => step.sold)
}
