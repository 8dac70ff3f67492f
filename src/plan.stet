// The ladders that together get the best return from a queue. A lot on its own is a queue of one.
must only panic explicitly

part plan_lemmas

import time
import ./ladder { Ladder, Step, accounts_for, is_ladder, never_rises, score, takings }
import ./lineup { Handover, Lineup, describes, has_prices, leaves_room }
import ./outlook { Outlook, forecast_failed, is_from_model, left_after }
import ./prices { Money, is_as_promised }
import ./queue { Queue, is_allowed }
import ./scores { Score, best_after, best_at, best_from }
import ./search { Strategy }

// The ladders are in the queue's order.
pub type Plan {
  pub readonly ladders: List<Ladder>,
  pub readonly queue: ProofOnly<Queue>,
  pub readonly lineup: ProofOnly<Lineup>,
}
  claim @lineup.is_for(@queue) and @ladders.size == @queue.lots.size
  claim every at, ladder in @ladders {
    ladder.lot == @queue.lots[at] and ladder.terms == @queue.terms
  }

  // Each ladder starts today, and has each day once, in order.
  claim every ladder in @ladders {
    every day, step in ladder.steps { time.days_between(@queue.terms.today, step.date) == day }
  }

  claim keeps_rules(steps_of(@ladders), @queue, @lineup)

  // Shoppers never find fresher stock that's cheaper.
  claim every at, ladder in @ladders {
    every ahead in @ladders[..at] {
      every day in 0..min(ahead.steps.size, ladder.steps.size) {
        ahead.steps[day].price <= ladder.steps[day].price
      }
    }
  }

  // No shopper is counted twice. Whenever a lot sells, it and all those ahead sell no more between
  // them than it would have sold alone.
  claim every at, ladder in @ladders {
    every day, step in ladder.steps {
      step.sold == 0
        or sold_on(day, steps_of(@ladders)[..at]) + step.sold
          <= @lineup.outlooks[at].demand_at(day, step.price)
    }
  }

  // If any ladders that keep the rules would keep the promise, these do.
  claim every others: List<List<Step>> {
    if keeps_rules(others, @queue, @lineup) and keeps_promise(others, @queue) {
      every ladder in @ladders { ladder.keeps_promise() }
    }
  }

  // No other ladders that keep the rules and the promise would bring in more, and none that bring
  // in as much would sell out more lots.
  claim every others: List<List<Step>> {
    if keeps_rules(others, @queue, @lineup) and keeps_promise(others, @queue) {
      ours = total(steps_of(@ladders), @lineup, 0)
      theirs = total(others, @lineup, 0)
      theirs.income <= ours.income
        and if theirs.income == ours.income { theirs.sold_out <= ours.sold_out }
    }
  }

  // A lot that breaks the promise couldn't be any cheaper on its sell-by date.
  claim every at, ladder in @ladders {
    day = ladder.steps.size - 1
    ladder.keeps_promise() or every price: Money {
      if is_allowed(price, ladder.lot, ladder.terms.endings)
          and costs_at_most(price, day, steps_of(@ladders)[..at]) {
        ladder.steps[day].price <= price
      }
    }
  }

  // No other such ladders would break it for fewer lots, or do better while breaking it for as
  // many.
  claim every others: List<List<Step>> {
    if keeps_rules(others, @queue, @lineup) and are_marked_down(others, @lineup) {
      not total(others, @lineup, 0).beats(total(steps_of(@ladders), @lineup, 0))
    }
  }

  // Those are fair comparisons, since the model was asked about all that they could sell.
  claim every others: List<List<Step>> {
    if keeps_rules(others, @queue, @lineup)
        and (keeps_promise(others, @queue) or are_marked_down(others, @lineup)) {
      every at, steps in others { is_covered(steps, others[..at], @lineup.outlooks[at]) }
    }
  }

spec fn steps_of(ladders: [Ladder]) -> [List<Step>] { ladders.map(ladder => ladder.steps) }

// There's a ladder for each lot, which keeps its own rules and those of the shelf.
spec fn keeps_rules(ladders: [List<Step>], queue: Queue, lineup: Lineup) -> Bool {
  ladders.size == queue.lots.size == lineup.outlooks.size and every at, steps in ladders {
    is_ladder(steps, queue.lots[at], queue.terms.endings)
      and shares_shelf(steps, ladders[..at], lineup.outlooks[at])
  }
}

// The lot runs to its sell-by date unless it sells out, and is never cheaper than one `ahead`. It
// sells nothing while any of those has units left, and then its forecast less what they sold.
spec fn shares_shelf(steps: [Step], ahead: [List<Step>], outlook: Outlook) -> Bool {
  0 < steps.size <= outlook.demand.size
    and (steps.size == outlook.demand.size or steps[steps.size - 1].left == 0)
    and every day, step in steps {
      demand = max(outlook.demand_at(day, step.price) - sold_on(day, ahead), 0)
      costs_at_most(step.price, day, ahead)
        and step.sold
          == if has_units_after(day, ahead) { 0 } else { min(demand, step.sold + step.left) }
    }
}

// Either nothing is promised, or each lot that has a row on its sell-by date is then that much off.
spec fn keeps_promise(ladders: [List<Step>], queue: Queue) -> Bool {
  opaque
  ladders.size == queue.lots.size
    and (queue.terms.last_day_off is none or every at, steps in ladders {
      lot = queue.lots[at]
      every day, step in steps {
        if day == time.days_between(queue.terms.today, lot.sell_by) {
          is_as_promised(queue.terms.last_day_off, step.price, lot.price)
        }
      }
    })
}

spec fn are_marked_down(ladders: [List<Step>], lineup: Lineup) -> Bool {
  ladders.size == lineup.outlooks.size
    and every at, steps in ladders { is_marked_down(steps, ladders[..at], lineup.outlooks[at]) }
}

// The lot keeps the promise, or else ends on its lowest price that's no cheaper than one `ahead`.
spec fn is_marked_down(steps: [Step], ahead: [List<Step>], outlook: Outlook) -> Bool {
  opaque
  day = outlook.demand.size - 1
  is_kept(steps, outlook) or every price in outlook.candidates {
    if costs_at_most(price, day, ahead) { steps[day].price <= price }
  }
}

spec fn is_kept(steps: [Step], outlook: Outlook) -> Bool {
  steps.size < outlook.demand.size or steps[outlook.demand.size - 1].price <= outlook.promised
}

spec fn sold_on(day: Int, ladders: [List<Step>]) -> Int {
  ladders.sum(steps => if 0 <= day < steps.size { steps[day].sold } else { 0 })
}

spec fn has_units_after(day: Int, ladders: [List<Step>]) -> Bool {
  any steps in ladders { 0 <= day < steps.size and steps[day].left > 0 }
}

spec fn costs_at_most(price: Money, day: Int, ladders: [List<Step>]) -> Bool {
  every steps in ladders {
    if 0 <= day < steps.size { steps[day].price <= price }
  }
}

// On each day that the lot can sell, its price has a forecast, which was made with enough stock for
// its own units and those that are sold ahead of it.
spec fn is_covered(steps: [Step], ahead: [List<Step>], outlook: Outlook) -> Bool {
  steps.size <= outlook.demand.size and every day, step in steps {
    has_units_after(day, ahead)
      or (outlook.candidates.has(step.price) and any stock in outlook.stocks[day] {
        stock == sold_on(day, ahead) + step.sold + step.left
      })
  }
}

// What the lots from this place in the queue achieve.
spec fn total(ladders: [List<Step>], lineup: Lineup, at: Int) -> Score {
  require 0 <= at, ladders.size <= lineup.outlooks.size
  decreases max(ladders.size - at, 0)

  if at >= ladders.size { return Score { income: 0 } }
  total(ladders, lineup, at + 1).plus(lot_score(ladders[at], lineup.outlooks[at]))
}

spec fn lot_score(steps: [Step], outlook: Outlook) -> Score {
  Score { ..score(outlook.salvage, steps), kept: if is_kept(steps, outlook) { 1 } else { 0 } }
}

// `forecast(candidates, days_left, remaining)` gives the units that would sell in a day at each
// candidate price. `days_left` is 0 on the sell-by date.
pub fn Plan.find<E>(queue: Queue, forecast: fn([Money], Size, Size) -> List<Size> fails E) -> Plan {
  proved require queue.is_countable() and every lot in queue.lots { lot.is_countable() }
  claim fails == forecast_failed()
  claim if succeeds { result.queue == queue }

  // Its forecasts are the model's own answers.
  claim if succeeds {
    every outlook in result.lineup.outlooks { is_from_model(outlook) }
  }

  follow_queue(Strategy.find(Lineup.gather(queue, forecast)), queue)
}

fn follow_queue(strategy: Strategy, queue: Queue) -> Plan {
  proved require strategy.lineup.is_for(queue) and every lot in queue.lots { lot.is_countable() }
  claim never panics
  claim result.queue == queue and identical(result.lineup, strategy.lineup)

  spec lineup = strategy.lineup
  var ladders = List<Ladder>(), handover = Handover { day: 0 }
  spec var handovers: List<Handover> = [handover]
  for at, lot in queue.lots {
    invariant ladders.size == at and handovers.size == at + 1
    invariant handovers[0] == Handover { day: 0 } and handovers[at] == handover
    invariant every i, ladder in ladders {
      ladder.lot == queue.lots[i] and ladder.terms == queue.terms
    }

    invariant every i, ladder in ladders {
      is_best_turn(lineup, i, ladder.steps, handovers[i], handovers[i + 1])
    }

    invariant every ladder in ladders {
      every day, step in ladder.steps { time.days_between(queue.terms.today, step.date) == day }
    }

    (steps, next) = follow(strategy, at, queue.terms.today.through(lot.sell_by), handover)
    proof turn_is_ladder(steps, handover, queue, lineup, at)
    ladders.push(Ladder(lot, queue.terms, steps))
    handover = next
    spec handovers = handovers + [next]
  }

  proof achieves_best(steps_of(ladders), handovers, lineup, 0)
  prove keeps_rules(steps_of(ladders), queue, lineup)
  proof is_unbeaten(queue, lineup)
  proof promise_is_first(steps_of(ladders), queue, lineup)
  prove every at, ladder in ladders {
    ladder.keeps_promise() == is_kept(ladder.steps, lineup.outlooks[at])
  } by {
    dates_agree(ladder, lineup.outlooks[at], queue)
  }

  prove every at, ladder in ladders {
    day = ladder.steps.size - 1
    is_kept(ladder.steps, lineup.outlooks[at]) or every price: Money {
      if is_allowed(price, ladder.lot, ladder.terms.endings)
          and costs_at_most(price, day, steps_of(ladders)[..at]) {
        ladder.steps[day].price <= price
      }
    }
  } by {
    is_lowest(steps_of(ladders), queue, lineup, at)
  }

  Plan { ladders, queue: proof_only(queue), lineup: proof_only(strategy.lineup) }
}

// A lot waits at its highest price until the handover, unless its sell-by date comes first, and
// then takes the strategy's choice on each of its `dates` until nothing is left. Returns its steps,
// and how it hands over to the next lot.
fn follow(
  strategy: Strategy,
  at: Size,
  dates: [time.Date],
  handover: Handover,
) -> (List<Step>, Handover) {
  proved require at < strategy.lineup.outlooks.size and strategy.lineup.allows(at, handover)
  proved require dates.size == strategy.lineup.outlooks[at].demand.size
  claim never panics
  claim result.0.size <= dates.size and every day, step in result.0 { step.date == dates[day] }
  claim takes_turn(result.0, handover, strategy.lineup.outlooks[at])
    and strategy.lineup.allows(at + 1, result.1)
  claim is_best_turn(strategy.lineup, at, result.0, handover, result.1)

  spec lineup = strategy.lineup
  outlook = strategy.lineup.outlooks[at]
  var steps = dates[..handover.day].map(date => {
    Step { date, price: outlook.candidates[0], sold: 0, left: outlook.quantity }
  })

  var (stock, rung) = handover.start(outlook)
  if handover.day == dates.size { steps[dates.size - 1].price = outlook.candidates[rung] }
  for day in handover.day..dates.size {
    invariant steps.size == day and rung < outlook.candidates.size and lineup.lists(at, day, stock)
    invariant stock == stock_on(day, steps, handover, outlook)
    invariant if day == dates.size {
      steps[day - 1].price == outlook.candidates[rung] and ends_low(steps, handover, outlook)
    }

    invariant if day == handover.day {
      rung == handover.start(outlook).1
    } else {
      steps[day - 1].price == outlook.candidates[rung] and not outlook.takes_over_with(stock)
    }

    invariant never_rises(steps) and accounts_for(outlook.quantity, steps)

    // Until its turn, it sells nothing, and only its sell-by date can bring its price down.
    invariant every i in 0..handover.day {
      (i + 1 == dates.size or steps[i].price == outlook.candidates[0])
        and steps[i].left == outlook.quantity
    }

    invariant best_from(lineup, at, day, stock, rung).plus(Score { income: takings(steps) })
      == best_after(lineup, at, handover)

    rung = strategy.choose(at, day, stock, rung)
    price = outlook.candidates[rung]
    left = left_after(outlook.quantity, stock, outlook.demand[day][rung])
    step = Step { date: dates[day], price, sold: min(stock, outlook.quantity) - left, left }
    prove is_step(day, step, handover, outlook)
    steps.push(step)
    prove never_rises(steps) and accounts_for(outlook.quantity, steps)
    if left == 0 {
      next = Handover { day, sold: stock, price }
      proof lineup.sells_out(at, day, stock, rung)
      return (steps, next)
    }

    stock = left
  }

  next = Handover { day: dates.size, price: outlook.candidates[rung] }
  proof lineup.expires(at, stock, outlook.candidates[rung])
  (steps, next)
}
