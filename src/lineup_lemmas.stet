// Lemmas for the claims in lineup.stet, and for those that rely on them.
part of lineup

spec fn is_outlook_of(queue: Queue, at: Int, outlook: Outlook) -> Bool {
  has_prices(outlook.candidates, queue.lots, at, queue.terms.endings)
    and describes(outlook, queue.lots[at], queue)
    and is_at_most(queue.lots[..at + 1].sum(lot => lot.quantity), outlook.stocks)
}

// These are the outlooks of the queue's first lots.
spec fn starts_lineup(outlooks: [Outlook], queue: Queue) -> Bool {
  opaque
  (every at, outlook in outlooks { is_outlook_of(queue, at, outlook) })
    and (outlooks.is_empty() or outlooks[0].stocks[0].has(outlooks[0].quantity))
    and every at in 1..outlooks.size { hands_over(outlooks[at - 1], outlooks[at]) }
}

proof fn last_leads(outlooks: [Outlook], queue: Queue) {
  require starts_lineup(outlooks, queue)
  claim if outlooks.last() is some(last) { is_outlook_of(queue, outlooks.size - 1, last) }
}

proof fn one_more(outlooks: [Outlook], next: Outlook, queue: Queue) {
  require starts_lineup(outlooks, queue), is_outlook_of(queue, outlooks.size, next)
  require if outlooks.last() is some(last) {
    hands_over(last, next)
  } else {
    next.stocks[0].has(next.quantity)
  }

  claim starts_lineup(outlooks + [next], queue)
}

proof fn is_lineup(outlooks: [Outlook], queue: Queue) {
  require starts_lineup(outlooks, queue), outlooks.size == queue.lots.size, queue.is_countable()
  claim if outlooks.first() is some(front) { front.stocks[0].has(front.quantity) }
  claim every at in 1..outlooks.size { hands_over(outlooks[at - 1], outlooks[at]) }
  claim worth(outlooks) <= Int.max_value() and outlooks.size <= u32.max_value()
  claim every at, outlook in outlooks { is_outlook_of(queue, at, outlook) }

  is_worth_at_most(outlooks, queue, outlooks.size)
}

proof fn is_worth_at_most(outlooks: [Outlook], queue: Queue, count: Int) {
  require every at, outlook in outlooks { is_outlook_of(queue, at, outlook) }
  require 0 <= count <= outlooks.size == queue.lots.size
  claim worth(outlooks[..count]) <= queue.lots[..count].sum(lot => lot.price.units * lot.quantity)

  if count > 0 {
    is_worth_at_most(outlooks, queue, count - 1)
    outlook = outlooks[count - 1]
    lot = queue.lots[count - 1]
    prove is_outlook_of(queue, count - 1, outlook) and outlook.candidates.has(outlook.candidates[0])
    prove outlook.candidates[0].units * outlook.quantity <= lot.price.units * lot.quantity
  }
}

proof fn lot_can_be_gathered(queue: Queue, at: Int, ceiling: Money, candidates: [Money]) {
  require queue.is_countable(), is_ceiling(ceiling, queue.lots, at), at < queue.lots.size

  spec lot = queue.lots[at]

  require every price: Money {
    candidates.has(price)
      == (lot.salvage <= price <= ceiling and prices.is_permitted(price, queue.terms.endings))
  }

  require is_falling(candidates), every price in candidates { lot.salvage <= price <= ceiling }

  spec units = queue.lots[..at + 1].sum(each => each.quantity)
  claim units == queue.lots[..at].sum(each => each.quantity) + lot.quantity
  claim lot.quantity <= units <= Size.largest()
  claim is_plannable(lot, queue.terms) and ceiling <= lot.price
  claim has_prices(candidates, queue.lots, at, queue.terms.endings)
  claim outlook.has_sound_amounts(lot.quantity, lot.salvage, candidates)

  prove lot.price.units * lot.quantity <= Int.max_value()
  prove has_price_up_to(ceiling, lot, queue.terms.endings)
}

proof fn starts_as_high(queue: Queue, at: Int, ahead: Outlook, candidates: [Money]) {
  require is_outlook_of(queue, at - 1, ahead),
    has_prices(candidates, queue.lots, at, queue.terms.endings)
  require candidates.size > 0, is_falling(candidates)
  claim ahead.candidates[0] <= candidates[0]
  claim queue.lots[at - 1].sell_by <= queue.lots[at].sell_by

  prove ahead.candidates.has(ahead.candidates[0]) and candidates.has(candidates[0])
  prove ahead.candidates[0] <= candidates[0] or candidates.has(ahead.candidates[0])
}

proof fn promises_as_high(queue: Queue, at: Int, ahead: Outlook, behind: Outlook) {
  require is_outlook_of(queue, at - 1, ahead), is_outlook_of(queue, at, behind)
  claim leaves_room(ahead, behind)

  if ahead.demand.size == behind.demand.size {
    prove queue.lots[at - 1].sell_by == queue.lots[at].sell_by
    prove is_as_promised(queue.terms.last_day_off, ahead.promised, queue.lots[at - 1].price)
  }
}

proof fn still_opens(ahead: Outlook, quantity: Size, stocks: [Set<Size>], more: [Set<Size>]) {
  require opens_after(ahead, quantity, stocks), more.size == stocks.size
  require every day, listed in stocks {
    every stock in listed { more[day].has(stock) }
  }

  claim opens_after(ahead, quantity, more)
}

pub proof fn dates_rise(lineup: Lineup, last: Int) {
  require last < lineup.outlooks.size
  claim every at in 0..last {
    lineup.outlooks[at].demand.size <= lineup.outlooks[last].demand.size
  }

  if last > 0 { dates_rise(lineup, last - 1) }
}

pub proof fn worth_fits(lineup: Lineup, at: Int) {
  require 0 <= at < lineup.outlooks.size
  claim worth(lineup.outlooks[at..])
    == lineup.outlooks[at].candidates[0].units * lineup.outlooks[at].quantity
      + worth(lineup.outlooks[at + 1..])
  claim worth(lineup.outlooks[at..]) <= Int.max_value()

  prove every outlook in lineup.outlooks { outlook.candidates[0].units * outlook.quantity >= 0 }
  prove worth(lineup.outlooks[..at]) >= 0
}

pub proof fn Lineup.sells_out(self, at: Int, day: Size, stock: Size, rung: Int) {
  require @lists(at, day, stock), day < @outlooks[at].demand.size
  require 0 <= rung < @outlooks[at].candidates.size, @outlooks[at].demand[day][rung] >= stock
  claim @allows(at + 1, Handover { day, sold: stock, price: @outlooks[at].candidates[rung] })
}

pub proof fn Lineup.expires(self, at: Int, stock: Size, price: Money) {
  require 0 <= at < @outlooks.size, @lists(at, @outlooks[at].demand.size, stock)
  require price <= @outlooks[at].candidates[0]
  claim @allows(at + 1, Handover { day: @outlooks[at].demand.size, price })
}
