// Works out on which days a lot's price should fall.
//
// The best that the rest of a ladder can do depends only on the day, the stock that morning and the
// rung, so the search solves the days from last to first, for each stock that the outlook lists.
import ./outlook { Outlook }
import ./prices { Money }
import ./scores { Score, best_at, best_from }

// What the rest of a ladder achieves. Outcomes compare by their fields in order, so the money,
// which includes salvage for any units that are left, comes before selling out.
type Outcome { income: Money, clears: Bool }

Outcome is Ordered

spec fn Outcome.score(self) -> Score { Score { clears: @clears, income: @income.units } }

// For each stock that a day could begin with, the best outcome from each rung.
type Outcomes = Map<Size, List<Outcome>>

// For each of those stocks, whether it's best to stay on each rung rather than go lower.
type Stays = Map<Size, List<Bool>>

pub type Strategy { pub readonly outlook: Outlook, stays: List<Stays> }
  claim @stays.size == @outlook.demand.size
  claim every day, stays in @stays {
    every stock in @outlook.stocks[day] { is_decided(@outlook, day, stock, stays) }
  }

spec fn is_solved(outlook: Outlook, day: Int, stock: Size, outcomes: Outcomes) -> Bool {
  outcomes.get(stock) is some(row) and has_best(outlook, day, stock, row)
}

spec fn is_decided(outlook: Outlook, day: Int, stock: Size, stays: Stays) -> Bool {
  stays.get(stock) is some(row) and keeps_best(outlook, day, stock, row)
}

// Each rung has its best outcome, which is small enough to add to.
spec fn has_best(outlook: Outlook, day: Int, stock: Size, row: [Outcome]) -> Bool {
  opaque
  day >= 0 and row.size == outlook.candidates.size and every rung, outcome in row {
    outcome.score() == best_from(outlook, day, stock, rung) and is_possible(outlook, stock, outcome)
  }
}

spec fn is_possible(outlook: Outlook, stock: Size, outcome: Outcome) -> Bool {
  0 <= outcome.income.units <= outlook.candidates[0].units * stock
}

// Each rung's choice keeps the best score, and the lowest rung's is to stay.
spec fn keeps_best(outlook: Outlook, day: Int, stock: Size, row: [Bool]) -> Bool {
  opaque
  0 <= day < outlook.demand.size
    and row.size == outlook.candidates.size
    and every rung, is_staying in row {
      best = best_from(outlook, day, stock, rung)
      if is_staying {
        best == best_at(outlook, day, stock, rung)
      } else {
        rung + 1 < row.size and best == best_from(outlook, day, stock, rung + 1)
      }
    }
}

pub fn Strategy.find(take outlook: Outlook) -> Strategy {
  claim never panics
  claim terminates
  claim identical(result.outlook, outlook)

  day_count = outlook.demand.size

  // What outlasts the last day goes for salvage, whatever its price was.
  var outcomes = Outcomes()
  unsold = outlook.stocks[day_count]
  for stock in unsold {
    invariant every done in unsold {
      _rest.has(done) or is_solved(outlook, day_count, done, outcomes)
    }

    outcomes[stock] = List.filled(outlook.candidates.size, Outcome {
      clears: false,
      income: outlook.salvage * stock,
    })
  }

  var stays = List.filled(day_count, Stays())
  for day in reverse 0..day_count {
    // `outcomes` is for the earliest day that's solved so far.
    invariant every stock in outlook.stocks[day] { is_solved(outlook, day, stock, outcomes) }
    invariant every later in day..day_count {
      every stock in outlook.stocks[later] { is_decided(outlook, later, stock, stays[later]) }
    }

    (outcomes, stays[day]) = solve_day(outlook, day, outcomes)
  }

  Strategy { outlook, stays }
}

fn solve_day(outlook: Outlook, day: Size, tomorrow: Outcomes) -> (Outcomes, Stays) {
  proved require day < outlook.demand.size
  proved require every stock in outlook.stocks[day + 1] {
    is_solved(outlook, day + 1, stock, tomorrow)
  }

  claim never panics
  claim every stock in outlook.stocks[day] {
    is_solved(outlook, day, stock, result.0) and is_decided(outlook, day, stock, result.1)
  }

  var today = Outcomes(), all_stays = Stays()
  stocks = outlook.stocks[day]
  for stock in stocks {
    (best, stays) = solve_stock(outlook, day, stock, tomorrow)
    today[stock] = best
    all_stays[stock] = stays
  }

  (today, all_stays)
}

fn solve_stock(
  outlook: Outlook,
  day: Size,
  stock: Size,
  tomorrow: Outcomes,
) -> (List<Outcome>, List<Bool>) {
  proved require day < outlook.demand.size and outlook.stocks[day].has(stock)
  proved require every rest in outlook.stocks[day + 1] {
    is_solved(outlook, day + 1, rest, tomorrow)
  }

  claim never panics
  claim has_best(outlook, day, stock, result.0)
  claim keeps_best(outlook, day, stock, result.1)

  var best = List.filled_by(
    outlook.candidates.size,
    rung => sell_at(outlook, day, stock, Size(rung), tomorrow),
  )

  // A tie stays on the higher price, so that nothing is marked down sooner than it has to be.
  var stays = List.filled(best.size, true)
  for rung in reverse 0..best.size - 1 {
    invariant best.size == stays.size == outlook.candidates.size
    invariant every outcome in best { is_possible(outlook, stock, outcome) }
    invariant every i in 0..rung {
      stays[i] and best[i].score() == best_at(outlook, day, stock, i)
    }

    invariant every i in rung..best.size { best[i].score() == best_from(outlook, day, stock, i) }
    invariant every i in rung..best.size {
      if stays[i] {
        best[i].score() == best_at(outlook, day, stock, i)
      } else {
        i + 1 < best.size and best[i] == best[i + 1]
      }
    }

    if best[rung + 1] > best[rung] {
      best[rung] = best[rung + 1]
      stays[rung] = false
    }
  }

  (best, stays)
}

// Returns the best outcome of selling at exactly `rung` on `day`.
fn sell_at(outlook: Outlook, day: Size, stock: Size, rung: Size, tomorrow: Outcomes) -> Outcome {
  proved require day < outlook.demand.size
    and outlook.stocks[day].has(stock)
    and rung < outlook.candidates.size
  proved require every rest in outlook.stocks[day + 1] {
    is_solved(outlook, day + 1, rest, tomorrow)
  }

  claim never panics
  claim result.score() == best_at(outlook, day, stock, rung)
  claim is_possible(outlook, stock, result)

  sold = min(outlook.demand[day][rung], stock)
  takings = outlook.candidates[rung] * sold
  if sold == stock { return Outcome { clears: true, income: takings } }
  rest = (tomorrow.get(stock - sold) else panic("every stock that's left was listed"))[rung]
  spec top = outlook.candidates[0].units
  prove 0 <= takings.units <= top * sold
  prove is_possible(outlook, stock - sold, rest)
  prove top * stock <= top * outlook.quantity
  Outcome { ..rest, income: takings + rest.income }
}

// Returns the rung to sell at on `day`, and the units that sell there.
pub fn Strategy.choose(self, day: Size, stock: Size, previous: Size) -> (Size, Size) {
  proved require day < @outlook.demand.size and @outlook.stocks[day].has(stock)
  proved require previous < @outlook.candidates.size
  claim never panics
  claim terminates
  claim previous <= result.0 < @outlook.candidates.size
  claim result.1 == min(@outlook.demand[day][result.0], stock)
  claim best_at(@outlook, day, stock, result.0) == best_from(@outlook, day, stock, previous)

  stays = @stays[day].get(stock) else panic("every stock that's left was solved")
  var rung = previous
  while not stays[rung] {
    invariant previous <= rung < stays.size
    invariant best_from(@outlook, day, stock, rung) == best_from(@outlook, day, stock, previous)

    rung += 1
  }

  (rung, min(@outlook.demand[day][rung], stock))
}
