// Works out on which days each lot's price should fall.
//
// The best that the rest of a plan can do depends only on the lot that's on sale, the day, the
// stock that morning and the rung. So the search solves the days from last to first, and each day's
// lots from the back of the queue to the front, for each stock that their outlooks list.
import ./lineup { Handover, Lineup, dates_rise, worth, worth_fits }
import ./outcomes { Outcome, Outcomes }
import ./outlook { left_after }
import ./scores { Score, best_after, best_at, best_from }

// For each stock that a lot could begin a day with, whether it's best to stay on each rung rather
// than move to the next.
type Stays = Map<Size, List<Bool>>

// `stays` has each day of each lot.
pub type Strategy { pub readonly lineup: Lineup, stays: List<List<Stays>> }
  claim @stays.size == @lineup.outlooks.size
  claim every at, days in @stays { is_decided_from(@lineup, at, 0, days) }

// This is true of any day that the lot doesn't have.
spec fn is_solved(lineup: Lineup, at: Int, day: Int, outcomes: Outcomes) -> Bool {
  every stock: Size {
    if lineup.lists(at, day, stock) {
      outcomes.rows.get(stock) is some(row) and has_best(lineup, at, Size(day), stock, row)
    }
  }
}

// The same, for a lot that may be past the end of the queue.
spec fn has_solved(lineup: Lineup, at: Int, day: Int, outcomes: [Outcomes]) -> Bool {
  outcomes.size == lineup.outlooks.size
    and if 0 <= at < outcomes.size { is_solved(lineup, at, day, outcomes[at]) }
}

spec fn is_decided(lineup: Lineup, at: Int, day: Int, stays: Stays) -> Bool {
  every stock: Size {
    if lineup.lists(at, day, stock) {
      stays.get(stock) is some(row) and keeps_best(lineup, at, Size(day), stock, row)
    }
  }
}

spec fn is_decided_from(lineup: Lineup, at: Int, first: Int, days: [Stays]) -> Bool {
  0 <= at < lineup.outlooks.size
    and days.size == lineup.outlooks[at].demand.size
    and every day, stays in days { day < first or is_decided(lineup, at, day, stays) }
}

// Each rung has its best outcome, which is small enough to add to.
spec fn has_best(lineup: Lineup, at: Int, day: Size, stock: Size, row: [Outcome]) -> Bool {
  opaque
  lineup.lists(at, day, stock)
    and row.size == lineup.outlooks[at].candidates.size
    and every rung, outcome in row {
      outcome.score() == best_from(lineup, at, day, stock, rung)
        and is_possible(lineup, at, stock, outcome)
    }
}

// The same, if the day has to sell at exactly that rung.
spec fn has_best_at(lineup: Lineup, at: Int, day: Size, stock: Size, row: [Outcome]) -> Bool {
  lineup.lists(at, day, stock)
    and day < lineup.outlooks[at].demand.size
    and row.size == lineup.outlooks[at].candidates.size
    and every rung, outcome in row {
      outcome.score() == best_at(lineup, at, day, stock, rung)
        and is_possible(lineup, at, stock, outcome)
    }
}

spec fn is_possible(lineup: Lineup, at: Int, stock: Size, outcome: Outcome) -> Bool {
  require 0 <= at < lineup.outlooks.size

  outlook = lineup.outlooks[at]
  most =
    outlook.candidates[0].units * min(stock, outlook.quantity) + worth(lineup.outlooks[at + 1..])
  0 <= outcome.income.units <= most
    and max(outcome.kept, outcome.sold_out) <= lineup.outlooks.size - at
}

// Each rung's choice keeps the best score and is no higher than it may be. The last rung's is to
// stay.
spec fn keeps_best(lineup: Lineup, at: Int, day: Size, stock: Size, row: [Bool]) -> Bool {
  opaque
  lineup.lists(at, day, stock)
    and day < lineup.outlooks[at].demand.size
    and row.size == lineup.outlooks[at].candidates.size
    and every rung, is_staying in row {
      best = best_from(lineup, at, day, stock, rung)
      next = if lineup.outlooks[at].takes_over_with(stock) { rung - 1 } else { rung + 1 }
      highest = lineup.outlooks[at].highest_rung(day)
      if is_staying {
        (next < rung or rung >= highest) and best == best_at(lineup, at, day, stock, rung)
      } else {
        (next > rung or next >= highest)
          and 0 <= next < row.size
          and best == best_from(lineup, at, day, stock, next)
      }
    }
}

pub fn Strategy.find(take lineup: Lineup) -> Strategy {
  claim never panics
  claim terminates
  claim identical(result.lineup, lineup)

  // Each lot's outcomes are for the earliest of its days that's solved so far.
  var outcomes = List.filled(lineup.outlooks.size, Outcomes(lot_count: 0))
  var stays = lineup.outlooks.map(outlook => List.filled(outlook.demand.size, Stays()))
  last_day = lineup.outlooks.last()?.demand.size else 0
  proof dates_rise(lineup, lineup.outlooks.size - 1)
  for day in reverse 0..last_day + 1 {
    // Every later day is solved, for every lot.
    invariant outcomes.size == stays.size == lineup.outlooks.size
    invariant every i, days in stays { is_decided_from(lineup, i, day, days) }
    invariant every i, solved in outcomes { is_solved(lineup, i, day, solved) }

    for at in reverse 0..lineup.outlooks.size {
      invariant every i, days in stays {
        is_decided_from(lineup, i, if i < at { day + 1 } else { day }, days)
      }

      invariant every i, solved in outcomes {
        is_solved(lineup, i, if i < at { day + 1 } else { day }, solved)
      }

      day_count = lineup.outlooks[at].demand.size
      if day == day_count {
        outcomes[at] = solve_expiry(lineup, at, outcomes)
      } else if day < day_count {
        (outcomes[at], stays[at][day]) = solve_day(lineup, at, day, outcomes)
      }
    }
  }

  Strategy { lineup, stays }
}

// What outlasts the last day goes for salvage, and the next lot takes over. A rung here is the one
// that the lot had on that last day.
fn solve_expiry(lineup: Lineup, at: Size, outcomes: [Outcomes]) -> Outcomes {
  proved require at < lineup.outlooks.size
    and has_solved(lineup, at + 1, lineup.outlooks[at].demand.size, outcomes)
  claim never panics
  claim is_solved(lineup, at, lineup.outlooks[at].demand.size, result)

  outlook = lineup.outlooks[at]
  day = outlook.demand.size
  var expired = Outcomes(lot_count: u32(lineup.outlooks.size - at))
  unsold = outlook.stocks[day]
  if unsold.is_empty() { return expired }

  rests = outlook.candidates.map(price => {
    rest = outcome_after(lineup, at + 1, Handover { day, price }, outcomes)
    Outcome { ..rest, kept: if price <= outlook.promised { rest.kept + 1 } else { rest.kept } }
  })

  prove every rung, rest in rests {
    rest.score().plus(Score {
      income: 0,
      kept: if outlook.candidates[rung] <= outlook.promised { -1 } else { 0 },
    }) == best_after(lineup, at + 1, Handover { day, price: outlook.candidates[rung] })
      and 0 <= rest.income.units <= worth(lineup.outlooks[at + 1..])
      and max(rest.kept, rest.sold_out) <= lineup.outlooks.size - at
  }

  for stock in unsold {
    invariant every done in unsold {
      _rest.has(done)
        or (expired.rows.get(done) is some(row) and has_best(lineup, at, day, done, row))
    }

    proof worth_fits(lineup, at)
    prove 0
      <= outlook.salvage.units * stock
      <= outlook.candidates[0].units * stock
      <= outlook.candidates[0].units * outlook.quantity
    expired.put(stock, rests.map(rest => Outcome {
      ..rest,
      income: outlook.salvage * stock + rest.income,
    }))
  }

  expired
}

fn solve_day(lineup: Lineup, at: Size, day: Size, outcomes: [Outcomes]) -> (Outcomes, Stays) {
  proved require at < lineup.outlooks.size and day < lineup.outlooks[at].demand.size
  proved require has_solved(lineup, at, day + 1, outcomes)
    and has_solved(lineup, at + 1, day, outcomes)
  claim never panics
  claim is_solved(lineup, at, day, result.0) and is_decided(lineup, at, day, result.1)

  var today = Outcomes(lot_count: u32(lineup.outlooks.size - at)), all_stays = Stays()

  // Stocks that are close read the same rows of the next day, so this order makes good use of
  // caches.
  stocks = lineup.outlooks[at].stocks[day].keys().sorted()
  for index, stock in stocks {
    invariant every done in stocks[..index] {
      today.rows.get(done) is some(row) and has_best(lineup, at, day, done, row)
    }

    invariant every done in stocks[..index] {
      all_stays.get(done) is some(row) and keeps_best(lineup, at, day, done, row)
    }

    (best, stays) = solve_stock(lineup, at, day, stock, outcomes)
    today.put(stock, best)
    all_stays[stock] = stays
  }

  (today, all_stays)
}

fn solve_stock(
  lineup: Lineup,
  at: Size,
  day: Size,
  stock: Size,
  outcomes: [Outcomes],
) -> (List<Outcome>, List<Bool>) {
  proved require lineup.lists(at, day, stock) and day < lineup.outlooks[at].demand.size
  proved require has_solved(lineup, at, day + 1, outcomes)
    and has_solved(lineup, at + 1, day, outcomes)
  claim never panics
  claim has_best(lineup, at, day, stock, result.0)
  claim keeps_best(lineup, at, day, stock, result.1)

  outlook = lineup.outlooks[at]
  var best = List.filled_by(
    outlook.candidates.size,
    rung => sell_at(lineup, at, day, stock, Size(rung), outcomes),
  )

  stays = if outlook.is_taking_over(stock) {
    weigh_higher_prices(lineup, at, day, stock, edit best)
  } else {
    weigh_lower_prices(lineup, at, day, stock, edit best)
  }

  (best, stays)
}

// A lot that takes over may be dearer than the one ahead, but not cheaper. So each rung gets the
// best outcome of its own price and the higher ones. The loop starts from the highest price, so
// that the rung before already has the best of those. Returns whether each rung's own outcome was
// the best.
//
// A tie goes to the higher price, so that nothing is marked down sooner than it has to be.
fn weigh_higher_prices(
  lineup: Lineup,
  at: Size,
  day: Size,
  stock: Size,
  edit best: List<Outcome>,
) -> List<Bool> {
  proved require has_best_at(lineup, at, day, stock, best)
    and lineup.outlooks[at].takes_over_with(stock)
  claim never panics
  claim has_best(lineup, at, day, stock, best) and keeps_best(lineup, at, day, stock, result)

  var stays = List.filled(best.size, true)
  highest = lineup.outlooks[at].highest_rung(day)
  for rung in 1..best.size {
    invariant every outcome in best { is_possible(lineup, at, stock, outcome) }
    invariant every i in rung..best.size {
      stays[i] and best[i].score() == best_at(lineup, at, day, stock, i)
    }

    invariant every i in 0..rung { best[i].score() == best_from(lineup, at, day, stock, i) }

    if rung > highest and best[rung - 1] >= best[rung] {
      best[rung] = best[rung - 1]
      stays[rung] = false
    }
  }

  stays
}

// On any other day, a lot may hold its price or go lower. So each rung gets the best outcome of its
// own price and the lower ones, and the loop starts from the lowest. A tie again goes to the higher
// price, which here means staying.
fn weigh_lower_prices(
  lineup: Lineup,
  at: Size,
  day: Size,
  stock: Size,
  edit best: List<Outcome>,
) -> List<Bool> {
  proved require has_best_at(lineup, at, day, stock, best)
    and not lineup.outlooks[at].takes_over_with(stock)
  claim never panics
  claim has_best(lineup, at, day, stock, best) and keeps_best(lineup, at, day, stock, result)

  var stays = List.filled(best.size, true)
  highest = lineup.outlooks[at].highest_rung(day)
  for rung in reverse 0..best.size - 1 {
    invariant every outcome in best { is_possible(lineup, at, stock, outcome) }
    invariant every i in 0..rung {
      stays[i] and best[i].score() == best_at(lineup, at, day, stock, i)
    }

    invariant every i in rung..best.size { best[i].score() == best_from(lineup, at, day, stock, i) }

    if rung < highest or best[rung + 1] > best[rung] {
      best[rung] = best[rung + 1]
      stays[rung] = false
    }
  }

  stays
}

// Returns the best outcome of selling at exactly `rung` on `day`.
fn sell_at(
  lineup: Lineup,
  at: Size,
  day: Size,
  stock: Size,
  rung: Size,
  outcomes: [Outcomes],
) -> Outcome {
  proved require lineup.lists(at, day, stock)
    and day < lineup.outlooks[at].demand.size
    and rung < lineup.outlooks[at].candidates.size
  proved require has_solved(lineup, at, day + 1, outcomes)
    and has_solved(lineup, at + 1, day, outcomes)
  claim never panics
  claim result.score() == best_at(lineup, at, day, stock, rung)
  claim is_possible(lineup, at, stock, result)

  outlook = lineup.outlooks[at]
  price = outlook.candidates[rung]
  left = left_after(outlook.quantity, stock, outlook.demand[day][rung])
  takings = price * (min(stock, outlook.quantity) - left)
  spec top = outlook.candidates[0].units
  spec own = min(stock, outlook.quantity)
  proof worth_fits(lineup, at)
  prove 0 <= takings.units <= top * (own - left)
  prove top * own <= top * outlook.quantity
  if left == 0 {
    behind = outcome_after(lineup, at + 1, Handover { day, sold: stock, price }, outcomes)
    is_kept = day + 1 < outlook.demand.size or price <= outlook.promised
    return Outcome {
      kept: if is_kept { behind.kept + 1 } else { behind.kept },
      income: takings + behind.income,
      sold_out: behind.sold_out + 1,
    }
  }

  prove outcomes[at].rows.get(left) is some(row) and has_best(lineup, at, day + 1, left, row)
  rest = outcomes[at].get(left, rung)
  Outcome { ..rest, income: takings + rest.income }
}

// Returns the best outcome from the moment that a lot goes on sale.
fn outcome_after(lineup: Lineup, at: Size, handover: Handover, outcomes: [Outcomes]) -> Outcome {
  proved require lineup.allows(at, handover) and has_solved(lineup, at, handover.day, outcomes)
  claim never panics
  claim result.score() == best_after(lineup, at, handover)
  claim 0 <= result.income.units <= worth(lineup.outlooks[at..])
    and max(result.kept, result.sold_out) <= lineup.outlooks.size - at

  if at == lineup.outlooks.size { return Outcome { kept: 0, income: 0.00, sold_out: 0 } }
  (stock, rung) = handover.start(lineup.outlooks[at])
  proof worth_fits(lineup, at)
  prove lineup.lists(at, handover.day, stock)
  outcomes[at].get(stock, rung)
}

// Returns the rung that a lot sells at on `day`, given the one that its choices start from.
pub fn Strategy.choose(self, at: Size, day: Size, stock: Size, start: Size) -> Size {
  proved require @lineup.lists(at, day, stock) and day < @lineup.outlooks[at].demand.size
  proved require start < @lineup.outlooks[at].candidates.size
  claim never panics
  claim terminates
  claim result < @lineup.outlooks[at].candidates.size
  claim if @lineup.outlooks[at].takes_over_with(stock) { result <= start } else { start <= result }
  claim result >= @lineup.outlooks[at].highest_rung(day)
    or (@lineup.outlooks[at].takes_over_with(stock) and result == start)
  claim best_at(@lineup, at, day, stock, result) == best_from(@lineup, at, day, stock, start)

  stays = @stays[at][day].get(stock) else panic("every stock that's left was solved")
  is_taking_over = @lineup.outlooks[at].is_taking_over(stock)
  var rung = start
  while not stays[rung] {
    invariant rung < stays.size and if is_taking_over { rung <= start } else { start <= rung }
    invariant not is_taking_over or rung == start or rung >= @lineup.outlooks[at].highest_rung(day)
    invariant best_from(@lineup, at, day, stock, rung) == best_from(@lineup, at, day, stock, start)
    decreases if is_taking_over { rung } else { stays.size - rung }

    prove keeps_best(@lineup, at, day, stock, stays)
    prove not is_taking_over or rung > @lineup.outlooks[at].highest_rung(day)
    rung = if is_taking_over { rung - 1 } else { rung + 1 }
  }

  // A lot that's free to go lower never stays above its highest rung.
  prove keeps_best(@lineup, at, day, stock, stays) and stays[rung]
  prove is_taking_over or rung >= @lineup.outlooks[at].highest_rung(day)
  rung
}
