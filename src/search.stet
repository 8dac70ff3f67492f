// Works out on which days each lot's price should fall.
//
// The best that the rest of a plan can do depends only on the lot that's on sale, the day, the
// stock that morning and the rung. So the search solves the days from last to first, and each day's
// lots from the back of the queue to the front, for each stock that their outlooks list.
import ./lineup { Handover, Lineup, worth }
import ./outlook { left_after }
import ./prices { Money }
import ./scores { Score, best_after, best_at, best_from }

// What the rest of a plan achieves. Outcomes compare by their fields in order, so the money, which
// includes salvage for any units that are left, comes before how many lots sell out. These take
// much of a search's memory, so that count is narrow.
type Outcome { income: Money, sold_out: u32 }

Outcome is Ordered

spec fn Outcome.score(self) -> Score { Score { income: @income.units, sold_out: @sold_out } }

// For each stock that a lot could begin a day with, the best outcome from each rung.
type Outcomes = Map<Size, List<Outcome>>

// For each of those stocks, whether it's best to stay on each rung rather than move to the next.
type Stays = Map<Size, List<Bool>>

// `stays` has each day of each lot.
pub type Strategy { pub readonly lineup: Lineup, stays: List<List<Stays>> }
  claim @stays.size == @lineup.outlooks.size
  claim every at, days in @stays {
    days.size == @lineup.outlooks[at].demand.size
      and every day, stays in days { is_decided(@lineup, at, day, stays) }
  }

// This is true of any lot or day that isn't in the lineup.
spec fn is_solved(lineup: Lineup, at: Int, day: Size, outcomes: [Outcomes]) -> Bool {
  outcomes.size == lineup.outlooks.size and every stock: Size {
    if lineup.lists(at, day, stock) {
      outcomes[at].get(stock) is some(row) and has_best(lineup, at, day, stock, row)
    }
  }
}

spec fn is_decided(lineup: Lineup, at: Int, day: Size, stays: Stays) -> Bool {
  every stock: Size {
    if lineup.lists(at, day, stock) {
      stays.get(stock) is some(row) and keeps_best(lineup, at, day, stock, row)
    }
  }
}

// Each rung has its best outcome, which is small enough to add to.
spec fn has_best(lineup: Lineup, at: Int, day: Size, stock: Size, row: [Outcome]) -> Bool {
  opaque
  lineup.lists(at, day, stock)
    and row.size == lineup.outlooks[at].candidates.size
    and every rung, outcome in row {
      outcome.score() == best_from(lineup, at, day, stock, rung)
        and is_possible(lineup, at, stock, outcome)
    }
}

spec fn is_possible(lineup: Lineup, at: Int, stock: Size, outcome: Outcome) -> Bool {
  require 0 <= at < lineup.outlooks.size

  outlook = lineup.outlooks[at]
  most =
    outlook.candidates[0].units * min(stock, outlook.quantity) + worth(lineup.outlooks[at + 1..])
  0 <= outcome.income.units <= most and outcome.sold_out <= lineup.outlooks.size - at
}

// Each rung's choice keeps the best score, and the last rung's is to stay.
spec fn keeps_best(lineup: Lineup, at: Int, day: Size, stock: Size, row: [Bool]) -> Bool {
  opaque
  lineup.lists(at, day, stock)
    and day < lineup.outlooks[at].demand.size
    and row.size == lineup.outlooks[at].candidates.size
    and every rung, is_staying in row {
      best = best_from(lineup, at, day, stock, rung)
      next = if stock > lineup.outlooks[at].quantity { rung - 1 } else { rung + 1 }
      if is_staying {
        best == best_at(lineup, at, day, stock, rung)
      } else {
        0 <= next < row.size and best == best_from(lineup, at, day, stock, next)
      }
    }
}

pub fn Strategy.find(take lineup: Lineup) -> Strategy {
  claim never panics
  claim terminates
  claim identical(result.lineup, lineup)

  // Each lot's outcomes are for the earliest of its days that's solved so far.
  var outcomes = List.filled(lineup.outlooks.size, Outcomes())
  var stays = lineup.outlooks.map(outlook => List.filled(outlook.demand.size, Stays()))
  last_day = lineup.outlooks.last()?.demand.size else 0
  for day in reverse 0..last_day + 1 {
    for at in reverse 0..lineup.outlooks.size {
      day_count = lineup.outlooks[at].demand.size
      if day == day_count {
        outcomes[at] = solve_expiry(lineup, at, outcomes)
      } else if day < day_count {
        (outcomes[at], stays[at][day]) = solve_day(lineup, at, day, outcomes)
      }
    }
  }

  Strategy { lineup, stays }
}

// What outlasts the last day goes for salvage, whatever its price was, and the next lot takes over.
fn solve_expiry(lineup: Lineup, at: Size, outcomes: [Outcomes]) -> Outcomes {
  outlook = lineup.outlooks[at]
  day = outlook.demand.size
  var expired = Outcomes()
  for stock in outlook.stocks[day] {
    rest = outcome_after(lineup, at + 1, Handover { day }, outcomes)
    expired[stock] = List.filled(outlook.candidates.size, Outcome {
      ..rest,
      income: outlook.salvage * stock + rest.income,
    })
  }

  expired
}

fn solve_day(lineup: Lineup, at: Size, day: Size, outcomes: [Outcomes]) -> (Outcomes, Stays) {
  var today = Outcomes(), all_stays = Stays()
  stocks = lineup.outlooks[at].stocks[day]
  for stock in stocks {
    var best = List.filled_by(
      lineup.outlooks[at].candidates.size,
      rung => sell_at(lineup, at, day, stock, Size(rung), outcomes),
    )

    all_stays[stock] = if stock > lineup.outlooks[at].quantity {
      compare_with_higher(edit best)
    } else {
      compare_with_lower(edit best)
    }

    today[stock] = best
  }

  (today, all_stays)
}

// Gives each rung the best outcome at or below it. Returns whether that's the rung's own. A tie
// stays on the higher price, so that nothing is marked down sooner than it has to be.
fn compare_with_lower(edit best: List<Outcome>) -> List<Bool> {
  var stays = List.filled(best.size, true)
  for rung in reverse 0..best.size - 1 {
    if best[rung + 1] > best[rung] {
      best[rung] = best[rung + 1]
      stays[rung] = false
    }
  }

  stays
}

// The same, for the best outcome at or above each rung. Here a tie moves to the higher price.
fn compare_with_higher(edit best: List<Outcome>) -> List<Bool> {
  var stays = List.filled(best.size, true)
  for rung in 1..best.size {
    if best[rung - 1] >= best[rung] {
      best[rung] = best[rung - 1]
      stays[rung] = false
    }
  }

  stays
}

// Returns the best outcome of selling at exactly `rung` on `day`.
fn sell_at(
  lineup: Lineup,
  at: Size,
  day: Size,
  stock: Size,
  rung: Size,
  outcomes: [Outcomes],
) -> Outcome {
  proved require lineup.lists(at, day, stock)
    and day < lineup.outlooks[at].demand.size
    and rung < lineup.outlooks[at].candidates.size
  proved require is_solved(lineup, at, day + 1, outcomes)
    and is_solved(lineup, at + 1, day, outcomes)
  claim never panics
  claim result.score() == best_at(lineup, at, day, stock, rung)
  claim is_possible(lineup, at, stock, result)

  outlook = lineup.outlooks[at]
  price = outlook.candidates[rung]
  left = left_after(outlook.quantity, stock, outlook.demand[day][rung])
  takings = price * (min(stock, outlook.quantity) - left)
  if left == 0 {
    behind = outcome_after(lineup, at + 1, Handover { day, sold: stock, price }, outcomes)
    return Outcome { income: takings + behind.income, sold_out: behind.sold_out + 1 }
  }

  rest = (outcomes[at].get(left) else panic("every stock that's left was listed"))[rung]
  Outcome { ..rest, income: takings + rest.income }
}

// Returns the best outcome from the moment that a lot goes on sale.
fn outcome_after(lineup: Lineup, at: Size, handover: Handover, outcomes: [Outcomes]) -> Outcome {
  proved require lineup.allows(at, handover) and is_solved(lineup, at, handover.day, outcomes)
  claim never panics
  claim result.score() == best_after(lineup, at, handover)

  if at == lineup.outlooks.size { return Outcome { income: 0.00, sold_out: 0 } }
  (stock, rung) = handover.start(lineup.outlooks[at])
  (outcomes[at].get(stock) else panic("every handover was listed"))[rung]
}

// Returns the rung that a lot sells at on `day`, given the one that its choices start from.
pub fn Strategy.choose(self, at: Size, day: Size, stock: Size, start: Size) -> Size {
  proved require @lineup.lists(at, day, stock) and day < @lineup.outlooks[at].demand.size
  proved require start < @lineup.outlooks[at].candidates.size
  claim never panics
  claim terminates
  claim result < @lineup.outlooks[at].candidates.size
  claim if stock > @lineup.outlooks[at].quantity { result <= start } else { start <= result }
  claim best_at(@lineup, at, day, stock, result) == best_from(@lineup, at, day, stock, start)

  stays = @stays[at][day].get(stock) else panic("every stock that's left was solved")
  is_taking_over = stock > @lineup.outlooks[at].quantity
  var rung = start
  while not stays[rung] {
    invariant rung < stays.size and if is_taking_over { rung <= start } else { start <= rung }
    invariant best_from(@lineup, at, day, stock, rung) == best_from(@lineup, at, day, stock, start)
    decreases if is_taking_over { rung } else { stays.size - rung }

    rung = if is_taking_over { rung - 1 } else { rung + 1 }
  }

  rung
}
