// A lot's price for each day, from today until it sells out or reaches its sell-by date.
must only panic explicitly

part ladder_lemmas

import time
import ./lots { Lot }
import ./prices { Ending, Money, is_as_promised, is_permitted }
import ./queue { is_allowed }
import ./scores { Score }
import ./terms { Terms }

// `sold` is the day's forecast, and `left` is what then remains.
pub data Step { date: time.Date, price: Money, sold: Size, left: Size }

pub type Ladder { pub readonly lot: Lot, pub readonly terms: Terms, pub readonly steps: List<Step> }
  // A price never goes up.
  claim every step in @steps { step.price <= @lot.price }
  claim never_rises(@steps)

  // Nothing is priced below salvage or given away, and every price has a permitted ending.
  claim every step in @steps { step.price >= @lot.salvage and step.price > 0 }
  claim every step in @steps { is_permitted(step.price, @terms.endings) }

  // A day never sells more than remains, and every unit is either sold or left.
  claim accounts_for(@lot.quantity, @steps)

  // It has a first day, and no day with nothing to sell.
  claim @steps.size > 0
  claim every step in @steps { step.sold + step.left > 0 }

  // Its totals can't overflow.
  claim @lot.is_countable()

pub spec fn never_rises(steps: [Step]) -> Bool {
  every i in 1..steps.size { steps[i].price <= steps[i - 1].price }
}

pub spec fn accounts_for(quantity: Int, steps: [Step]) -> Bool {
  every i, step in steps {
    step.sold + step.left == if i == 0 { quantity } else { steps[i - 1].left }
  }
}

// These steps keep all the rules that a lot has on its own.
pub spec fn is_ladder(steps: [Step], lot: Lot, endings: [Ending]) -> Bool {
  steps.size > 0
    and never_rises(steps)
    and accounts_for(lot.quantity, steps)
    and every step in steps {
      is_allowed(step.price, lot, endings) and step.sold + step.left > 0
    }
}

pub spec fn takings(steps: [Step]) -> Int { steps.sum(step => step.price.units * step.sold) }

pub spec fn score(salvage: Money, steps: [Step]) -> Score {
  left = steps.last()?.left else 0
  Score { income: takings(steps) + salvage.units * left, sold_out: if left == 0 { 1 } else { 0 } }
}

pub fn Ladder.new(lot: Lot, terms: Terms, take steps: List<Step>) -> Ladder {
  proved require lot.is_countable() and is_ladder(steps, lot, terms.endings)

  Ladder { lot, terms, steps }
}

// A lot that's gone before its sell-by date needs no markdown.
pub fn Ladder.keeps_promise(self) -> Bool {
  claim result == every step in @steps {
    if step.date == @lot.sell_by { is_as_promised(@terms.last_day_off, step.price, @lot.price) }
  }

  promised = prices.promised_price(@lot.price, @terms.last_day_off)
  @steps.all(step => step.date != @lot.sell_by or step.price <= promised)
}

// The takings, plus salvage for what's left, less what the whole lot cost.
pub fn Ladder.expected_return(self) -> Money {
  claim never panics

  // Each unit that's sold gains its price less its cost, and each other one its salvage less that.
  spec units_sold = @steps.sum(step => step.sold)
  claim result.units
    == @steps.sum(step => step.price.units * step.sold)
      - @lot.cost.units * units_sold
      + (@lot.salvage.units - @lot.cost.units) * (@lot.quantity - units_sold)

  // That's the income that a plan makes the most of, less a cost that's the same for any ladder.
  claim result.units == score(@lot.salvage, @steps).income - @lot.cost.units * @lot.quantity

  proof adds_up(@lot.quantity, @steps, @steps.size)
  proof takings_fit(@steps, @lot.price)
  prove @lot.price.units * @lot.quantity <= Int.max_value()
  prove @steps.sum(step => step.sold) <= @lot.quantity
  prove @lot.price.units * @steps.sum(step => step.sold) <= @lot.price.units * @lot.quantity
  prove @steps.sum(step => step.price.units * step.sold) <= Int.max_value()
  prove every step in @steps { 0 <= step.price.units * step.sold }
  left = @steps.last()?.left else @lot.quantity
  @steps.sum(step => step.price * step.sold) + @lot.salvage * left - @lot.cost * @lot.quantity
}
