// Works out on which days a lot's price should fall.
//
// The best that the rest of a ladder can do depends only on the day, the stock that morning and the
// rung, so the search solves the days from last to first, for each stock that the outlook lists.
import ./outlook { Outlook }
import ./prices { Money }

// What the rest of a ladder achieves. Outcomes compare by their fields in order, so clearing the
// lot comes before the money, which includes salvage for any units that are left.
type Outcome { clears: Bool, income: Money }

Outcome is Ordered

// For each stock that a day could begin with, the best outcome from each rung.
type Outcomes = Map<Size, List<Outcome>>

// For each of those stocks, whether it's best to stay on each rung rather than go lower.
type Stays = Map<Size, List<Bool>>

pub type Strategy { pub readonly outlook: Outlook, stays: List<Stays> }
  claim @stays.size == @outlook.demand.size
  claim every day, stays in @stays {
    every stock in @outlook.stocks[day] { has_stop(stays, stock, @outlook.candidates.size) }
  }

// There's a choice for each rung, and the lowest is to stay.
spec fn has_stop(stays: Stays, stock: Size, rung_count: Int) -> Bool {
  stays.get(stock) is some(row)
    and row.size == rung_count
    and rung_count > 0
    and row[rung_count - 1]
}

// There's an outcome for each rung, and none brings in more than `top` for each unit.
spec fn is_solved(outcomes: Outcomes, stock: Size, rung_count: Int, top: Money) -> Bool {
  outcomes.get(stock) is some(row)
    and row.size == rung_count
    and every outcome in row { 0 <= outcome.income.units <= top.units * stock }
}

// No amount is above `top`, and the whole lot at that price can be counted.
pub spec fn fits(outlook: Outlook, salvage: Money, top: Money) -> Bool {
  outlook.candidates.size > 0
    and 0 <= salvage <= top
    and top.units * outlook.quantity <= Int.max_value()
    and every price in outlook.candidates { 0 <= price <= top }
}

pub fn Strategy.find(take outlook: Outlook, salvage: Money) -> Strategy {
  proved require outlook.candidates.size > 0 and fits(outlook, salvage, outlook.candidates[0])
  claim never panics
  claim identical(result.outlook, outlook)

  day_count = outlook.demand.size
  rung_count = outlook.candidates.size
  spec top = outlook.candidates[0]

  // What outlasts the last day goes for salvage, whatever its price was.
  var outcomes = Outcomes()
  unsold = outlook.stocks[day_count]
  for stock in unsold {
    invariant every done in unsold {
      _rest.has(done) or is_solved(outcomes, done, rung_count, top)
    }

    outcomes[stock] = List.filled(rung_count, Outcome { clears: false, income: salvage * stock })
  }

  var stays = List.filled(day_count, Stays())
  for day in reverse 0..day_count {
    invariant stays.size == day_count
    invariant every stock in outlook.stocks[day] { is_solved(outcomes, stock, rung_count, top) }
    invariant every later in day..day_count {
      every stock in outlook.stocks[later] { has_stop(stays[later], stock, rung_count) }
    }

    (outcomes, stays[day]) = solve_day(outlook, proof_only(salvage), day, outcomes)
  }

  Strategy { outlook, stays }
}

fn solve_day(
  outlook: Outlook,
  salvage: ProofOnly<Money>,
  day: Size,
  tomorrow: Outcomes,
) -> (Outcomes, Stays) {
  spec rung_count = outlook.candidates.size
  spec top = outlook.candidates[0]
  proved require rung_count > 0 and fits(outlook, salvage, top) and day < outlook.demand.size
  proved require every stock in outlook.stocks[day + 1] {
    is_solved(tomorrow, stock, rung_count, top)
  }

  claim never panics
  claim every stock in outlook.stocks[day] {
    is_solved(result.0, stock, rung_count, top) and has_stop(result.1, stock, rung_count)
  }

  var today = Outcomes(), all_stays = Stays()
  stocks = outlook.stocks[day]
  for stock in stocks {
    invariant every done in stocks {
      _rest.has(done)
        or (is_solved(today, done, rung_count, top) and has_stop(all_stays, done, rung_count))
    }

    var best = sell_at_each_rung(outlook, salvage, day, stock, tomorrow)
    all_stays[stock] = mark_down(edit best)
    today[stock] = best
  }

  (today, all_stays)
}

// Returns the best outcome of selling at exactly each rung on `day`.
fn sell_at_each_rung(
  outlook: Outlook,
  salvage: ProofOnly<Money>,
  day: Size,
  stock: Size,
  tomorrow: Outcomes,
) -> List<Outcome> {
  spec rung_count = outlook.candidates.size
  spec top = outlook.candidates[0]
  proved require rung_count > 0 and fits(outlook, salvage, top) and day < outlook.demand.size
  proved require outlook.stocks[day].has(stock)
  proved require every rest in outlook.stocks[day + 1] {
    is_solved(tomorrow, rest, rung_count, top)
  }

  claim never panics
  claim result.size == rung_count
  claim every outcome in result { 0 <= outcome.income.units <= top.units * stock }

  demand = outlook.demand[day]
  List.filled_by(outlook.candidates.size, rung => {
    sold = min(demand[rung], stock)
    takings = outlook.candidates[rung] * sold
    if sold == stock { return Outcome { clears: true, income: takings } }
    rest = (tomorrow.get(stock - sold) else panic("every stock that's left was listed"))[rung]
    Outcome { ..rest, income: takings + rest.income }
  })
}

// Replaces each rung's outcome with the best at or below it, and returns which ones stayed.
fn mark_down(edit best: List<Outcome>) -> List<Bool> {
  claim never panics
  claim best.size == old best.size and result.size == best.size
  claim best.size == 0 or result[best.size - 1]
  claim every outcome in best { (old best).has(outcome) }

  // A tie stays on the higher price, so that nothing is marked down sooner than it has to be.
  var stays = List.filled(best.size, true)
  for lower in reverse 1..best.size {
    if best[lower] > best[lower - 1] {
      best[lower - 1] = best[lower]
      stays[lower - 1] = false
    }
  }

  stays
}

// Returns the rung to sell at on `day`, and the units that sell there.
pub fn Strategy.choose(self, day: Size, stock: Size, previous: Size) -> (Size, Size) {
  proved require day < @outlook.demand.size and @outlook.stocks[day].has(stock)
  proved require previous < @outlook.candidates.size
  claim never panics
  claim previous <= result.0 < @outlook.candidates.size
  claim result.1 == min(@outlook.demand[day][result.0], stock)

  stays = @stays[day].get(stock) else panic("every stock that's left was solved")
  var rung = previous
  while not stays[rung] { rung += 1 }
  (rung, min(@outlook.demand[day][rung], stock))
}
