// The outlooks of a queue's lots, each of which goes on sale when the one ahead of it has gone.
must only panic explicitly

part lineup_lemmas

import time
import ./lots { Lot }
import ./outlook { Outlook, forecast_failed, is_at_most, is_falling, is_from_model }
import ./prices { Ending, Money, is_as_promised }
import ./queue { Queue, ceilings, has_price_up_to, is_allowed, is_ceiling, is_plannable }

pub type Lineup { pub readonly outlooks: List<Outlook> }
  claim if @outlooks.first() is some(front) { front.stocks[0].has(front.quantity) }
  claim every at in 1..@outlooks.size { hands_over(@outlooks[at - 1], @outlooks[at]) }
  claim worth(@outlooks) <= Int.max_value() and @outlooks.size <= u32.max_value()

// A lot goes on sale on `day`, after those ahead have `sold` units that day. `price` is the last
// that the one ahead had, which was on the day before if they sold none.
pub data Handover { day: Size, sold: Size = 0, price: Money = 0.00 }

// Returns the stock that the lot then has, and the rung that its choices start from. If its turn
// comes too late, that's the rung that it waits at on its sell-by date.
pub fn Handover.start(self, outlook: Outlook) -> (Size, Size) {
  proved require @is_foreseen_by(outlook)

  rung = if @sold > 0 {
    outlook.lowest_rung(@price)
  } else if @day == outlook.demand.size {
    min(outlook.highest_rung(@day - 1), outlook.lowest_rung(@price))
  } else {
    0
  }

  (@sold + outlook.quantity, rung)
}

// The outlook lists the stock that this handover gives the lot, and has a price that's as high.
pub spec fn Handover.is_foreseen_by(self, outlook: Outlook) -> Bool {
  @price <= outlook.candidates[0]
    and @sold + outlook.quantity <= Size.largest()
    and @day < outlook.stocks.size
    and outlook.stocks[@day].has(@sold + outlook.quantity)
}

// Either the lot at this place in the queue is ready for the handover, or the queue has ended.
pub spec fn Lineup.allows(self, at: Int, handover: Handover) -> Bool {
  0 <= at <= @outlooks.size and (at == @outlooks.size or handover.is_foreseen_by(@outlooks[at]))
}

// The lot at this place in the queue could begin `day` with this stock.
pub spec fn Lineup.lists(self, at: Int, day: Int, stock: Size) -> Bool {
  0 <= at < @outlooks.size
    and 0 <= day < @outlooks[at].stocks.size
    and @outlooks[at].stocks[day].has(stock)
}

// The most that these lots could bring in, in cents.
pub spec fn worth(outlooks: [Outlook]) -> Int {
  outlooks.sum(outlook => outlook.candidates[0].units * outlook.quantity)
}

// The lot `behind` lasts as long, starts as high, and is ready for any way that `ahead` could end.
pub spec fn hands_over(ahead: Outlook, behind: Outlook) -> Bool {
  ahead.candidates[0] <= behind.candidates[0]
    and opens_after(ahead, behind.quantity, behind.stocks)
    and leaves_room(ahead, behind)
}

// A lot that keeps the promise never stops one of the same date from keeping it.
pub spec fn leaves_room(ahead: Outlook, behind: Outlook) -> Bool {
  opaque
  ahead.demand.size != behind.demand.size
    or (ahead.promised <= behind.promised and every price in ahead.candidates {
      price < behind.salvage or behind.candidates.has(price)
    })
}

pub spec fn opens_after(ahead: Outlook, quantity: Size, stocks: [Set<Size>]) -> Bool {
  ahead.demand.size < stocks.size
    and (ahead.stocks[ahead.demand.size].is_empty() or stocks[ahead.demand.size].has(quantity))
    and every day, demand in ahead.demand {
      every stock in ahead.stocks[day] {
        if demand.any(units => units >= stock) {
          stock + quantity <= Size.largest() and stocks[day].has(stock + quantity)
        }
      }
    }
}

// These are the queue's lots, with every day that each has left and every price that it may have.
pub spec fn Lineup.is_for(self, queue: Queue) -> Bool {
  @outlooks.size == queue.lots.size and every at, outlook in @outlooks {
    describes(outlook, queue.lots[at], queue)
      and has_prices(outlook.candidates, queue.lots, at, queue.terms.endings)
  }
}

pub spec fn describes(outlook: Outlook, lot: Lot, queue: Queue) -> Bool {
  outlook.quantity == lot.quantity
    and outlook.salvage == lot.salvage
    and outlook.demand.size == time.days_between(queue.terms.today, lot.sell_by) + 1
    and is_promised(outlook.promised, lot, queue.terms.last_day_off)
}

pub spec fn is_promised(promised: Money, lot: Lot, promise: prices.PercentOff?) -> Bool {
  opaque
  every price: Money {
    (price <= promised) == is_as_promised(promise, price, lot.price)
  }
}

pub spec fn has_prices(candidates: [Money], lots: [Lot], at: Int, endings: [Ending]) -> Bool {
  0 <= at < lots.size and every price: Money {
    candidates.has(price)
      == (is_allowed(price, lots[at], endings)
        and every behind in at..lots.size { price <= lots[behind].price })
  }
}

pub fn Lineup.gather<E>(
  queue: Queue,
  forecast: fn([Money], Size, Size) -> List<Size> fails E,
) -> Lineup {
  proved require queue.is_countable()
  claim fails == forecast_failed()
  claim if succeeds {
    result.is_for(queue) and every outlook in result.outlooks { is_from_model(outlook) }
  }

  var outlooks = List<Outlook>()
  prove starts_lineup(outlooks, queue)
  for at, ceiling in ceilings(queue.lots) {
    invariant outlooks.size == at and not forecast_failed()
    invariant every outlook in outlooks { is_from_model(outlook) }
    invariant starts_lineup(outlooks, queue)

    proof last_leads(outlooks, queue)
    outlook = gather_lot(queue, at, ceiling, outlooks.last(), forecast)
    proof one_more(outlooks, outlook, queue)
    outlooks.push(outlook)
  }

  proof is_lineup(outlooks, queue)
  Lineup { outlooks }
}

fn gather_lot<E>(
  queue: Queue,
  at: Size,
  ceiling: Money,
  lot_ahead: read Outlook?,
  forecast: fn([Money], Size, Size) -> List<Size> fails E,
) -> Outlook {
  proved require queue.is_countable() and is_ceiling(ceiling, queue.lots, at)
  proved require if lot_ahead is some(ahead) { is_outlook_of(queue, at - 1, ahead) }
  claim fails == forecast_failed()
  claim if succeeds { is_from_model(result) and is_outlook_of(queue, at, result) }
  claim if succeeds {
    if lot_ahead is some(ahead) {
      hands_over(ahead, result)
    } else {
      result.stocks[0].has(result.quantity)
    }
  }

  lot = queue.lots[at]
  candidates = prices.candidates(ceiling, lot.salvage, queue.terms.endings)
  proof lot_can_be_gathered(queue, at, ceiling, candidates)
  proof if lot_ahead is some(ahead) { starts_as_high(queue, at, ahead, candidates) }
  day_count = Size(time.days_between(queue.terms.today, lot.sell_by) + 1)
  stocks = openings(lot_ahead, lot.quantity, day_count)
  spec units = Size(queue.lots[..at + 1].sum(each => each.quantity))
  prove is_at_most(units, stocks)
  promised = prices.promised_price(lot.price, queue.terms.last_day_off)
  prove is_promised(promised, lot, queue.terms.last_day_off)
  outlook = Outlook.gather(lot.quantity, lot.salvage, candidates, promised, stocks, forecast)
  proof if lot_ahead is some(ahead) { still_opens(ahead, lot.quantity, stocks, outlook.stocks) }
  prove is_at_most(units, outlook.stocks)
  prove is_outlook_of(queue, at, outlook)
  proof if lot_ahead is some(ahead) { promises_as_high(queue, at, ahead, outlook) }
  outlook
}

// Returns the stocks that a lot could go on sale with, on each of its days and then the day after.
fn openings(lot_ahead: read Outlook?, quantity: Size, day_count: Size) -> List<Set<Size>> {
  proved require quantity > 0 and day_count > 0
  proved require if lot_ahead is some(ahead) {
    ahead.demand.size <= day_count and is_at_most(Size.largest() - quantity, ahead.stocks)
  }

  claim result.size == day_count + 1 and every listed in result { not listed.has(0) }
  claim if lot_ahead is some(ahead) {
    opens_after(ahead, quantity, result)
  } else {
    result[0].has(quantity)
  }

  claim every day, listed in result {
    every stock in listed {
      stock == quantity
        or (lot_ahead is some(ahead)
          and day < ahead.demand.size
          and any units in ahead.stocks[day] { stock == units + quantity })
    }
  }

  var stocks = List.filled(day_count + 1, Set<Size>())
  ahead = lot_ahead else {
    stocks[0].add(quantity)
    return stocks
  }

  // It starts on the day that the lot ahead sells out, or else the day after that one's date.
  for day, demand in ahead.demand {
    most = demand.max() else continue
    for stock in ahead.stocks[day] {
      if stock <= most { stocks[day].add(stock + quantity) }
    }
  }

  if not ahead.stocks[ahead.demand.size].is_empty() { stocks[ahead.demand.size].add(quantity) }
  stocks
}
