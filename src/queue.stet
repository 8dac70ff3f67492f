// Which of the lots on a shelf can be planned, and the order that they sell in.
must only panic explicitly

import time
import ./lots { Lot }
import ./prices { Ending, Money, is_permitted }
import ./terms { Terms }

const max_days_away = 365

pub table Unplannable | message: LogLine {
  no_units            | "it has no units"
  expired             | "its sell-by date has passed"
  too_far_off         | "its sell-by date is more than {max_days_away} days away"
  no_price            | "no permitted price lies between its salvage value and its current price"
  price_too_high      | "its price is too far above its salvage value to plan"
  undercut            | "it can't be priced as low as a fresher lot of its item"
}

pub Unplannable is Shown {
  fn text(self) -> LogLine { @message }
}

// Lots that are planned together, with the one that sells first at the front.
pub type Queue { pub readonly lots: List<Lot>, pub readonly terms: Terms }
  claim every lot in @lots { is_plannable(lot, @terms) }
  claim is_rotated(@lots)

  // Each lot can be priced as low as any that's behind it.
  claim every at, lot in @lots {
    every behind in at..@lots.size { has_price_up_to(@lots[behind].price, lot, @terms.endings) }
  }

// The earliest date is first, and for equal dates the lowest price.
pub spec fn is_rotated(lots: [Lot]) -> Bool {
  every at, lot in lots {
    every behind in at..lots.size {
      lot.sell_by <= lots[behind].sell_by
        and if lot.sell_by == lots[behind].sell_by { lot.price <= lots[behind].price }
    }
  }
}

pub spec fn is_allowed(price: Money, lot: Lot, endings: [Ending]) -> Bool {
  lot.salvage <= price <= lot.price and is_permitted(price, endings)
}

pub spec fn has_price_up_to(ceiling: Money, lot: Lot, endings: [Ending]) -> Bool {
  any price: Money { price <= ceiling and is_allowed(price, lot, endings) }
}

spec fn is_far_off(lot: Lot, today: time.Date) -> Bool {
  time.days_between(today, lot.sell_by) > 365
}

spec fn has_units_in_date(lot: Lot, today: time.Date) -> Bool {
  lot.quantity > 0 and today <= lot.sell_by and not is_far_off(lot, today)
}

// Whatever the endings, the model can be asked about every permitted price of such a lot.
spec fn is_in_reach(lot: Lot) -> Bool { lot.price - lot.salvage < 10_000.00 }

pub spec fn is_plannable(lot: Lot, terms: Terms) -> Bool {
  has_units_in_date(lot, terms.today)
    and is_in_reach(lot)
    and has_price_up_to(lot.price, lot, terms.endings)
}

spec fn is_undercut(lot: Lot, shelf: [Lot], terms: Terms) -> Bool {
  any fresher in shelf {
    is_plannable(fresher, terms)
      and fresher.sell_by > lot.sell_by
      and not has_price_up_to(fresher.price, lot, terms.endings)
  }
}

// Its lots, units and value can each be added up, so no total for the queue can overflow.
pub fn Queue.is_countable(self) -> Bool {
  claim result
    == (@lots.size <= u32.max_value()
      and @lots.sum(lot => lot.quantity) <= Size.largest()
      and @lots.sum(lot => lot.price.units * lot.quantity) <= Int.max_value())

  var units: Size = 0, cents = 0
  for lot in @lots {
    units = Size.of(units + lot.quantity) else return false
    value = lot.price.units.checked_mul(lot.quantity) else return false
    cents = cents.checked_add(value) else return false
  }

  @lots.size <= u32.max_value()
}

// Returns why the lot couldn't be planned even on a shelf of its own.
pub fn refusal(lot: Lot, terms: Terms) -> Unplannable? {
  // A lot is refused just when the reason that's given is true.
  claim (result is none) == is_plannable(lot, terms)
  claim (result == :no_units) == (lot.quantity == 0)
  claim (result == :expired) == (lot.quantity > 0 and lot.sell_by < terms.today)
  claim (result == :too_far_off) == (lot.quantity > 0 and is_far_off(lot, terms.today))
  claim (result == :price_too_high)
    == (has_units_in_date(lot, terms.today) and not is_in_reach(lot))
  claim (result == :no_price)
    == (has_units_in_date(lot, terms.today)
      and is_in_reach(lot)
      and not has_price_up_to(lot.price, lot, terms.endings))

  if lot.quantity == 0 { return :no_units }
  if lot.sell_by < terms.today { return :expired }
  if time.days_between(terms.today, lot.sell_by) > max_days_away { return :too_far_off }

  // There's at most one candidate for each cent. It would take minutes just to list too many.
  if (lot.price - lot.salvage).units >= prices.max_candidates { return :price_too_high }
  if not prices.has_candidate(lot.price, lot.salvage, terms.endings) { return :no_price }
  none
}

pub spec fn is_ceiling(ceiling: Money, lots: [Lot], at: Int) -> Bool {
  0 <= at
    and (every behind in at..lots.size { ceiling <= lots[behind].price })
    and any behind in at..lots.size { ceiling == lots[behind].price }
}

// Returns the most that each lot may cost, so as to be no dearer than those behind it.
pub fn ceilings(lots: [Lot]) -> List<Money> {
  claim result.size == lots.size
  claim every at, ceiling in result { is_ceiling(ceiling, lots, at) }

  var lowest = lots.map(lot => Money(lot.price))
  for at in reverse 1..lots.size {
    invariant every i in 0..at - 1 { lowest[i] == lots[i].price }
    invariant every i in max(at - 1, 0)..lots.size { is_ceiling(lowest[i], lots, i) }

    lowest[at - 1] = min(lowest[at - 1], lowest[at])
  }

  lowest
}

// Returns the shelf's queue, and the reason for each lot that's left out of it.
pub fn Queue.form(shelf: [Lot], terms: Terms) -> (Queue, Map<Lot, Unplannable>) {
  claim result.0.terms == terms
  claim every lot: Lot {
    result.0.lots.has(lot) == (shelf.has(lot) and not result.1.has(lot))
  }

  claim every lot, _ in result.1 { shelf.has(lot) }
  claim every lot in shelf {
    result.1.get(lot)
      == if refusal(lot, terms) is some(reason) {
        reason
      } else if is_undercut(lot, shelf, terms) {
        :undercut
      } else {
        none
      }
  }

  var refused = Map<Lot, Unplannable>()
  for at, lot in shelf {
    invariant every other: Lot {
      refused.get(other) == if shelf[..at].has(other) { refusal(other, terms) } else { none }
    }

    if refusal(lot, terms) is some(reason) { refused[lot] = reason }
  }

  // The sort is stable, which leaves ties in input order.
  var plannable = shelf.filter(lot => not refused.has(lot))
  plannable.sort_by(lot => (lot.sell_by, lot.price))
  prove every lot: Lot {
    plannable.has(lot) == (shelf.has(lot) and is_plannable(lot, terms))
  }

  prove every lot: Lot {
    is_undercut(lot, plannable, terms) == is_undercut(lot, shelf, terms)
  }

  (queue, undercut) = leave_out_undercut(plannable, terms)
  spec before = refused
  for at, lot in undercut {
    invariant every other: Lot {
      refused.get(other) == if undercut[..at].has(other) { :undercut } else { before.get(other) }
    }

    refused[lot] = :undercut
  }

  (queue, refused)
}

// A lot that's undercut is dearer than its ceiling, so leaving it out changes no other's.
fn leave_out_undercut(sorted: [Lot], terms: Terms) -> (Queue, List<Lot>) {
  proved require is_rotated(sorted) and every lot in sorted { is_plannable(lot, terms) }
  claim result.0.terms == terms
  claim every lot: Lot {
    result.0.lots.has(lot) == (sorted.has(lot) and not is_undercut(lot, sorted, terms))
  }

  claim every lot: Lot {
    result.1.has(lot) == (sorted.has(lot) and is_undercut(lot, sorted, terms))
  }

  var lots = List<Lot>(), undercut = List<Lot>()
  highest = ceilings(sorted)
  for at, lot in sorted {
    invariant every other: Lot {
      lots.has(other) == (sorted[..at].has(other) and not is_undercut(other, sorted, terms))
    }

    invariant every other: Lot {
      undercut.has(other) == (sorted[..at].has(other) and is_undercut(other, sorted, terms))
    }

    invariant every kept in lots { is_plannable(kept, terms) }

    invariant every i, kept in lots {
      every j in i..lots.size { can_precede(kept, lots[j], terms.endings) }
    }

    proof ceiling_decides(sorted, at, highest[at], terms)
    if prices.has_candidate(highest[at], lot.salvage, terms.endings) {
      lots.push(lot)
    } else {
      undercut.push(lot)
    }
  }

  (Queue { lots, terms }, undercut)
}

spec fn can_precede(lot: Lot, behind: Lot, endings: [Ending]) -> Bool {
  lot.sell_by <= behind.sell_by
    and (lot.sell_by < behind.sell_by or lot.price <= behind.price)
    and has_price_up_to(behind.price, lot, endings)
}

proof fn ceiling_decides(sorted: [Lot], at: Int, ceiling: Money, terms: Terms) {
  require is_rotated(sorted), every lot in sorted { is_plannable(lot, terms) }
  require is_ceiling(ceiling, sorted, at), at < sorted.size
  claim has_price_up_to(ceiling, sorted[at], terms.endings)
    == not is_undercut(sorted[at], sorted, terms)
  claim has_price_up_to(ceiling, sorted[at], terms.endings) == any price: Money {
    sorted[at].salvage <= price <= ceiling and is_permitted(price, terms.endings)
  }

  claim if has_price_up_to(ceiling, sorted[at], terms.endings) {
    every later in at..sorted.size { can_precede(sorted[at], sorted[later], terms.endings) }
  }
}
