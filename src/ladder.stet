// A lot's price for each day, from today until it sells out or reaches its sell-by date.
must only panic explicitly

part ladder_lemmas

import time
import ./lineup { Handover, Lineup }
import ./lots { Lot }
import ./outlook { Outlook, forecast_failed, is_from_model, left_after }
import ./prices { Ending, Money, is_permitted }
import ./queue { Queue, Unplannable, is_allowed, is_plannable, refusal }
import ./scores { Score, best_after, score_of }
import ./search { Strategy }

// `sold` is the day's forecast, and `left` is what then remains.
pub data Step { date: time.Date, price: Money, sold: Size, left: Size }

pub type Ladder {
  pub readonly lot: Lot,
  pub readonly endings: List<Ending>,
  pub readonly steps: List<Step>,
  pub readonly outlook: ProofOnly<Outlook>,
}
  // A price never goes up.
  claim every step in @steps { step.price <= @lot.price }
  claim never_rises(@steps)

  // Nothing is priced below salvage or given away, and every price has a permitted ending.
  claim every step in @steps { step.price >= @lot.salvage and step.price > 0 }
  claim every step in @steps { is_permitted(step.price, @endings) }

  // A day never sells more than remains, and every unit is either sold or left.
  claim accounts_for(@lot.quantity, @steps)

  // It has a first day, and no day with nothing to sell.
  claim @steps.size > 0
  claim every step in @steps { step.sold + step.left > 0 }

  // A day sells what's forecast for that day and that price, or all that remains if that's less.
  claim every day, step in @steps { sells_forecast(@outlook, day, step) }

  // No other prices that keep the rules would bring in more, and none that bring in as much would
  // sell out when these don't. Every price that they could use has a forecast.
  claim @outlook.salvage == @lot.salvage
  claim every price: Money {
    @outlook.candidates.has(price) == is_allowed(price, @lot, @endings)
  }
  claim every others: List<Money> {
    if keeps_rules(others, @lot, @endings) and others.size >= @outlook.demand.size {
      ours = score(@lot.quantity, @lot.salvage, @steps)
      theirs = score_of(@outlook, others, 0, @lot.quantity)
      theirs.income <= ours.income
        and if theirs.income == ours.income { theirs.sold_out <= ours.sold_out }
    }
  }

  // Its totals can't overflow.
  claim @lot.is_countable()

spec fn never_rises(steps: [Step]) -> Bool {
  every i in 1..steps.size { steps[i].price <= steps[i - 1].price }
}

spec fn accounts_for(quantity: Int, steps: [Step]) -> Bool {
  every i, step in steps {
    step.sold + step.left == if i == 0 { quantity } else { steps[i - 1].left }
  }
}

spec fn sells_forecast(outlook: Outlook, day: Int, step: Step) -> Bool {
  0 <= day < outlook.demand.size and any rung, price in outlook.candidates {
    price == step.price and step.sold == min(outlook.demand[day][rung], step.sold + step.left)
  }
}

spec fn keeps_rules(daily: [Money], lot: Lot, endings: [Ending]) -> Bool {
  every price in daily { is_allowed(price, lot, endings) }
    and every day in 1..daily.size { daily[day] <= daily[day - 1] }
}

spec fn takings(steps: [Step]) -> Int { steps.sum(step => step.price.units * step.sold) }

spec fn score(quantity: Size, salvage: Money, steps: [Step]) -> Score {
  left = steps.last()?.left else quantity
  Score { income: takings(steps) + salvage.units * left, sold_out: if left == 0 { 1 } else { 0 } }
}

// `forecast(candidates, days_left, remaining)` gives the units that would sell in a day at each
// candidate price. `days_left` is 0 on the sell-by date.
pub fn Ladder.plan<E>(
  lot: Lot,
  endings: [Ending],
  today: time.Date,
  forecast: fn([Money], Size, Size) -> List<Size> fails E,
) -> Ladder {
  proved require lot.is_countable()
  claim if succeeds { result.lot == lot and result.endings == endings }

  // It starts today, and has each day once, in order.
  claim if succeeds {
    every day, step in result.steps { time.days_between(today, step.date) == day }
  }

  // It never stops while there are units to sell and days to sell them in, and never runs late.
  claim if succeeds {
    result.steps.last() is some(last) and (last.left == 0 or last.date == lot.sell_by)
  }

  claim if succeeds {
    every step in result.steps { today <= step.date <= lot.sell_by }
  }

  // Its forecasts are the model's own answers, each for the days that are then left.
  claim if succeeds {
    is_from_model(result.outlook)
      and result.outlook.demand.size == time.days_between(today, lot.sell_by) + 1
  }

  // A lot that's refused gets no ladder, and the model isn't asked about it.
  claim if refusal(lot, endings, today) is some(reason) {
    (fails Unplannable(given) and given == reason) and Lineup.gather never called
  }

  // Any other lot gets a ladder, unless one of its forecasts failed.
  claim if is_plannable(lot, endings, today) { fails == forecast_failed() }

  if refusal(lot, endings, today) is some(reason) { fail reason }
  strategy = Strategy.find(Lineup.gather(Queue.form([lot], endings, today).0, forecast))
  (steps, _) = follow(strategy, 0, today.through(lot.sell_by), Handover { day: 0 })
  Ladder { lot, endings, steps, outlook: proof_only(strategy.lineup.outlooks[0]) }
}

// A lot waits at its highest price until the handover, and then takes the strategy's choice on each
// of its `dates` until nothing is left. Returns its steps, and how it hands over to the next lot.
fn follow(
  strategy: Strategy,
  at: Size,
  dates: [time.Date],
  handover: Handover,
) -> (List<Step>, Handover) {
  proved require at < strategy.lineup.outlooks.size and strategy.lineup.allows(at, handover)
  proved require dates.size == strategy.lineup.outlooks[at].demand.size
  spec spec_outlook = strategy.lineup.outlooks[at]
  claim never panics
  claim never_rises(result.0) and accounts_for(spec_outlook.quantity, result.0)
  claim strategy.lineup.allows(at + 1, result.1)
  claim best_after(strategy.lineup, at + 1, result.1)
      .plus(score(spec_outlook.quantity, spec_outlook.salvage, result.0))
    == best_after(strategy.lineup, at, handover)

  outlook = strategy.lineup.outlooks[at]
  var steps = dates[..handover.day].map(date => {
    Step { date, price: outlook.candidates[0], sold: 0, left: outlook.quantity }
  })

  var (stock, rung) = handover.start(outlook)
  for day in handover.day..dates.size {
    rung = strategy.choose(at, day, stock, rung)
    price = outlook.candidates[rung]
    left = left_after(outlook.quantity, stock, outlook.demand[day][rung])
    steps.push(Step { date: dates[day], price, sold: min(stock, outlook.quantity) - left, left })
    if left == 0 { return (steps, Handover { day, sold: stock, price }) }
    stock = left
  }

  (steps, Handover { day: dates.size })
}

// The takings, plus salvage for what's left, less what the whole lot cost.
pub fn Ladder.expected_return(self) -> Money {
  claim never panics

  // Each unit that's sold gains its price less its cost, and each other one its salvage less that.
  spec units_sold = @steps.sum(step => step.sold)
  claim result.units
    == @steps.sum(step => step.price.units * step.sold)
      - @lot.cost.units * units_sold
      + (@lot.salvage.units - @lot.cost.units) * (@lot.quantity - units_sold)

  // That's the income which no other ladder beats, less a cost that's the same for all of them.
  claim result.units
    == score(@lot.quantity, @lot.salvage, @steps).income - @lot.cost.units * @lot.quantity

  proof adds_up(@lot.quantity, @steps, @steps.size)
  proof takings_fit(@steps, @lot.price)
  prove @lot.price.units * @lot.quantity <= Int.max_value()
  prove @steps.sum(step => step.sold) <= @lot.quantity
  prove @lot.price.units * @steps.sum(step => step.sold) <= @lot.price.units * @lot.quantity
  prove @steps.sum(step => step.price.units * step.sold) <= Int.max_value()
  prove every step in @steps { 0 <= step.price.units * step.sold }
  left = @steps.last()?.left else @lot.quantity
  @steps.sum(step => step.price * step.sold) + @lot.salvage * left - @lot.cost * @lot.quantity
}
