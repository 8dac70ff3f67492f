// Lemmas for the claims in plan.stet.
//
// All that a lot needs to know of the ladders ahead of it is their handover. So the shelf's rules
// are restated for one lot and its handover, and then followed down the queue.
part of plan

// These ladders hold the shelf until the handover's day, and sell just its units on that day.
spec fn hold_shelf_until(ahead: [List<Step>], handover: Handover) -> Bool {
  day = handover.day
  (every earlier in 0..day { has_units_after(earlier, ahead) })
    and not has_units_after(day, ahead)
    and sold_on(day, ahead) == handover.sold
    and costs_at_most(handover.price, day, ahead)
    and (every steps in ahead {
      steps.size <= if handover.sold == 0 { day } else { day + 1 }
    })
    and (handover.sold == 0
      or any steps in ahead { day < steps.size and steps[day].price == handover.price })
    and (handover.sold > 0 or day == 0 or is_dearest(handover.price, day - 1, ahead))
}

spec fn is_dearest(price: Money, day: Int, ladders: [List<Step>]) -> Bool {
  costs_at_most(price, day, ladders)
    and any steps in ladders { 0 <= day < steps.size and steps[day].price == price }
}

// The price of the dearest lot ahead on this one's sell-by date, or zero if they've all gone by
// then.
spec fn last_day_floor(handover: Handover, outlook: Outlook) -> Money {
  day = if handover.sold > 0 { handover.day } else { handover.day - 1 }
  if day == outlook.demand.size - 1 { handover.price } else { 0.00 }
}

// On its sell-by date, the lot is no cheaper than one ahead, and is marked down as far as it has to
// be.
spec fn ends_low(steps: [Step], handover: Handover, outlook: Outlook) -> Bool {
  opaque
  day = outlook.demand.size - 1
  floor = last_day_floor(handover, outlook)
  steps.size <= day
    or (steps[day].price >= floor
      and (steps[day].price <= outlook.promised
        or every price in outlook.candidates { price < floor or steps[day].price <= price }))
}

spec fn sold_ahead(day: Int, handover: Handover) -> Int {
  if day == handover.day { handover.sold } else { 0 }
}

spec fn is_step(day: Int, step: Step, handover: Handover, outlook: Outlook) -> Bool {
  units = step.sold + step.left
  ahead = sold_ahead(day, handover)
  0 <= day < outlook.demand.size
    and 0 < units <= outlook.quantity
    and (day > handover.day or units == outlook.quantity)
    and outlook.candidates.has(step.price)
    and (ahead == 0 or step.price >= handover.price)
    and step.sold
      == if day < handover.day {
        0
      } else {
        min(max(outlook.demand_at(day, step.price) - ahead, 0), units)
      }
}

spec fn takes_turn(steps: [Step], handover: Handover, outlook: Outlook) -> Bool {
  handover.is_foreseen_by(outlook)
    and 0 < steps.size <= outlook.demand.size
    and handover.day <= steps.size
    and (steps.size == outlook.demand.size or steps[steps.size - 1].left == 0)
    and never_rises(steps)
    and accounts_for(outlook.quantity, steps)
    and ends_low(steps, handover, outlook)
    and every day, step in steps { is_step(day, step, handover, outlook) }
}

spec fn stock_on(day: Int, steps: [Step], handover: Handover, outlook: Outlook) -> Size {
  require handover.is_foreseen_by(outlook), handover.day <= day <= steps.size

  if day == handover.day { handover.sold + outlook.quantity } else { steps[day - 1].left }
}

spec fn handover_after(steps: [Step], handover: Handover, outlook: Outlook) -> Handover {
  require takes_turn(steps, handover, outlook)

  day = Size(steps.size - 1)
  if steps[day].left > 0 or day < handover.day {
    return Handover { day: outlook.demand.size, price: steps[day].price }
  }

  Handover { day, sold: stock_on(day, steps, handover, outlook), price: steps[day].price }
}

// The lot waits at its highest price, and then makes the best of the rest of the queue.
spec fn is_best_turn(
  lineup: Lineup,
  at: Int,
  steps: [Step],
  handover: Handover,
  next: Handover,
) -> Bool {
  opaque
  0 <= at < lineup.outlooks.size
    and takes_turn(steps, handover, lineup.outlooks[at])
    and (every day in 0..min(handover.day, lineup.outlooks[at].demand.size - 1) {
      steps[day].price == lineup.outlooks[at].candidates[0]
    })
    and next == handover_after(steps, handover, lineup.outlooks[at])
    and lineup.allows(at + 1, next)
    and best_after(lineup, at + 1, next).plus(lot_score(steps, lineup.outlooks[at]))
      == best_after(lineup, at, handover)
}

// A ladder that keeps the rules only uses candidates, since today it's no dearer than any behind.
proof fn uses_candidates(ladders: [List<Step>], queue: Queue, lineup: Lineup, at: Int) {
  require keeps_rules(ladders, queue, lineup), lineup.is_for(queue), 0 <= at < ladders.size
  claim every step in ladders[at] { lineup.outlooks[at].candidates.has(step.price) }

  steps = ladders[at]
  prove every behind in at + 1..ladders.size { steps[0].price <= queue.lots[behind].price } by {
    prove costs_at_most(ladders[behind][0].price, 0, ladders[..behind])
  }

  prove every day in 0..steps.size { steps[day].price <= steps[0].price }

  prove has_prices(lineup.outlooks[at].candidates, queue.lots, at, queue.terms.endings)
}

proof fn turn_from_rules(steps: [Step], ahead: [List<Step>], handover: Handover, outlook: Outlook) {
  require hold_shelf_until(ahead, handover),
    handover.is_foreseen_by(outlook),
    shares_shelf(steps, ahead, outlook)
  require never_rises(steps),
    accounts_for(outlook.quantity, steps),
    is_marked_down(steps, ahead, outlook)
  require every step in steps {
    step.sold + step.left > 0 and outlook.candidates.has(step.price)
  }

  claim takes_turn(steps, handover, outlook)

  prove ends_low(steps, handover, outlook)
}

proof fn rules_from_turn(steps: [Step], ahead: [List<Step>], handover: Handover, outlook: Outlook) {
  require hold_shelf_until(ahead, handover), takes_turn(steps, handover, outlook)
  require every day in 0..min(handover.day, outlook.demand.size - 1) {
    costs_at_most(steps[day].price, day, ahead)
  }

  claim shares_shelf(steps, ahead, outlook)
  claim is_marked_down(steps, ahead, outlook)
}

proof fn hands_on(ladders: [List<Step>], at: Int, handover: Handover, outlook: Outlook) {
  require 0 <= at < ladders.size, hold_shelf_until(ladders[..at], handover)
  require takes_turn(ladders[at], handover, outlook)
  claim hold_shelf_until(ladders[..at + 1], handover_after(ladders[at], handover, outlook))

  steps = ladders[at]
  all = ladders[..at + 1]
  next = handover_after(steps, handover, outlook)
  prove every day in 0..next.day { has_units_after(day, all) }
}

// A day that begins with a listed stock leaves what the search expects.
proof fn leaves_listed(steps: [Step], handover: Handover, outlook: Outlook, day: Int, rung: Int) {
  require takes_turn(steps, handover, outlook), handover.day <= day < steps.size
  require outlook.stocks[day].has(stock_on(day, steps, handover, outlook))
  require 0 <= rung < outlook.candidates.size, outlook.candidates[rung] == steps[day].price

  spec stock = stock_on(day, steps, handover, outlook)
  claim stock == sold_ahead(day, handover) + steps[day].sold + steps[day].left
  claim steps[day].left == left_after(outlook.quantity, stock, outlook.demand[day][rung])
  claim steps[day].sold == min(stock, outlook.quantity) - steps[day].left
  claim steps[day].left == 0 or outlook.stocks[day + 1].has(steps[day].left)
}

proof fn stock_is_listed(steps: [Step], handover: Handover, outlook: Outlook, day: Int) {
  require takes_turn(steps, handover, outlook), handover.day <= day < steps.size
  claim outlook.stocks[day].has(stock_on(day, steps, handover, outlook))
  claim stock_on(day, steps, handover, outlook)
    == sold_ahead(day, handover) + steps[day].sold + steps[day].left

  if day > handover.day { stock_is_listed(steps, handover, outlook, day - 1) }
}

proof fn turn_is_covered(steps: [Step], ahead: [List<Step>], handover: Handover, outlook: Outlook) {
  require hold_shelf_until(ahead, handover), takes_turn(steps, handover, outlook)
  claim is_covered(steps, ahead, outlook)

  prove every day in handover.day..steps.size {
    outlook.candidates.has(steps[day].price) and any stock in outlook.stocks[day] {
      stock == sold_on(day, ahead) + steps[day].sold + steps[day].left
    }
  } by {
    stock_is_listed(steps, handover, outlook, day)
  }
}

proof fn no_rung_beats_best(
  lineup: Lineup,
  at: Int,
  day: Size,
  stock: Size,
  start: Int,
  rung: Int,
) {
  require lineup.lists(at, day, stock), day < lineup.outlooks[at].demand.size
  require if lineup.outlooks[at].takes_over_with(stock) {
    0 <= rung <= start < lineup.outlooks[at].candidates.size
  } else {
    0 <= start <= rung < lineup.outlooks[at].candidates.size
  }

  require rung >= lineup.outlooks[at].highest_rung(day)
    or (lineup.outlooks[at].takes_over_with(stock) and rung == start)
  decreases max(rung - start, start - rung)
  claim not best_at(lineup, at, day, stock, rung).beats(best_from(lineup, at, day, stock, start))

  if rung < start { no_rung_beats_best(lineup, at, day, stock, start - 1, rung) }
  if rung > start { no_rung_beats_best(lineup, at, day, stock, start + 1, rung) }
}

proof fn next_is_ready(lineup: Lineup, at: Int, steps: [Step], handover: Handover) {
  require 0 <= at < lineup.outlooks.size, takes_turn(steps, handover, lineup.outlooks[at])
  claim lineup.allows(at + 1, handover_after(steps, handover, lineup.outlooks[at]))

  outlook = lineup.outlooks[at]
  last = steps.size - 1
  if last >= handover.day {
    stock_is_listed(steps, handover, outlook, last)
    if outlook.candidates.find(steps[last].price) is some(rung) {
      leaves_listed(steps, handover, outlook, last, rung)
    }
  }

  if steps[last].left > 0 { lineup.expires(at, steps[last].left, steps[last].price) }
}

// A lot is only above its highest rung if it couldn't be lower without undercutting the one ahead.
proof fn is_low_enough(steps: [Step], handover: Handover, outlook: Outlook, day: Size, rung: Int) {
  require handover.is_foreseen_by(outlook),
    ends_low(steps, handover, outlook),
    day < steps.size <= outlook.demand.size
  require 0 <= rung < outlook.candidates.size, outlook.candidates[rung] == steps[day].price
  claim rung >= outlook.highest_rung(day)
    or (last_day_floor(handover, outlook) > 0
      and day + 1 == outlook.demand.size
      and rung == outlook.lowest_rung(handover.price))
}

// Of the prices that keep the promise, it makes no difference which one a lot is left unsold at.
proof fn any_kept_will_do(lineup: Lineup, at: Int, stock: Size, rung: Int, other: Int) {
  require 0 <= at < lineup.outlooks.size

  spec outlook = lineup.outlooks[at]
  spec day = outlook.demand.size

  require lineup.lists(at, day, stock), 0 <= rung <= other < outlook.candidates.size
  require outlook.candidates[rung] <= outlook.promised

  claim best_from(lineup, at, day, stock, rung) == best_from(lineup, at, day, stock, other)

  first = Handover { day, price: outlook.candidates[rung] }
  second = Handover { day, price: outlook.candidates[other] }
  lineup.expires(at, stock, first.price)
  if at + 1 < lineup.outlooks.size {
    behind = lineup.outlooks[at + 1]
    prove leaves_room(outlook, behind)
    if behind.demand.size == day {
      prove behind.highest_rung(day - 1) <= behind.lowest_rung(first.price)
      prove behind.highest_rung(day - 1) <= behind.lowest_rung(second.price)
    }
  }
}

// From any day on, no steps do better than the search's best.
proof fn no_steps_beat_best(
  lineup: Lineup,
  at: Int,
  steps: [Step],
  handover: Handover,
  day: Size,
  start: Int,
) {
  require 0 <= at < lineup.outlooks.size, takes_turn(steps, handover, lineup.outlooks[at])

  spec outlook = lineup.outlooks[at]

  require handover.day <= day <= steps.size, 0 <= start < outlook.candidates.size

  spec stock = stock_on(day, steps, handover, outlook)
  spec next = handover_after(steps, handover, outlook)

  require lineup.lists(at, day, stock), lineup.allows(at + 1, next)
  require if day == steps.size { steps[day - 1].price == outlook.candidates[start] }
  require day == steps.size
    or not outlook.takes_over_with(stock)
    or start == handover.start(outlook).1
  require day == steps.size
    or if outlook.takes_over_with(stock) {
      steps[day].price >= outlook.candidates[start]
    } else {
      steps[day].price <= outlook.candidates[start]
    }

  decreases steps.size - day

  claim not best_after(lineup, at + 1, next)
    .plus(lot_score(steps, outlook))
    .beats(best_from(lineup, at, day, stock, start).plus(Score { income: takings(steps[..day]) }))

  if day < steps.size {
    step = steps[day]
    if outlook.candidates.find(step.price) is some(rung) {
      leaves_listed(steps, handover, outlook, day, rung)
      is_low_enough(steps, handover, outlook, day, rung)
      no_rung_beats_best(lineup, at, day, stock, start, rung)
      prove day + 1 == steps.size or is_step(day + 1, steps[day + 1], handover, outlook)
      if step.left > 0 {
        no_steps_beat_best(lineup, at, steps, handover, day + 1, rung)
        prove best_at(lineup, at, day, stock, rung)
          == best_from(lineup, at, day + 1, step.left, rung)
            .plus(Score { income: step.price.units * step.sold })
      }
    }
  }
}

proof fn no_turn_beats_best(lineup: Lineup, at: Int, steps: [Step], handover: Handover) {
  require 0 <= at < lineup.outlooks.size, takes_turn(steps, handover, lineup.outlooks[at])

  spec outlook = lineup.outlooks[at]
  spec next = handover_after(steps, handover, outlook)

  require lineup.allows(at + 1, next)

  claim not best_after(lineup, at + 1, next)
    .plus(lot_score(steps, outlook))
    .beats(best_after(lineup, at, handover))

  day = handover.day
  prove every i in 0..day { steps[i].sold == 0 }

  start = handover.start(outlook).1
  if day < outlook.demand.size {
    no_steps_beat_best(lineup, at, steps, handover, day, start)
  } else {
    prove is_step(day - 1, steps[day - 1], handover, outlook)
    if outlook.candidates.find(steps[day - 1].price) is some(rung) {
      is_low_enough(steps, handover, outlook, day - 1, rung)
      no_steps_beat_best(lineup, at, steps, handover, day, rung)
      if start < rung { any_kept_will_do(lineup, at, outlook.quantity, start, rung) }
    }
  }
}

proof fn none_beats_best(
  others: [List<Step>],
  queue: Queue,
  lineup: Lineup,
  at: Int,
  handover: Handover,
) {
  require keeps_rules(others, queue, lineup), are_marked_down(others, lineup), lineup.is_for(queue)
  require lineup.allows(at, handover), hold_shelf_until(others[..at], handover)
  decreases others.size - at
  claim not total(others, lineup, at).beats(best_after(lineup, at, handover))
  claim every i in at..others.size { is_covered(others[i], others[..i], lineup.outlooks[i]) }

  if at < others.size {
    steps = others[at]
    outlook = lineup.outlooks[at]
    uses_candidates(others, queue, lineup, at)
    turn_from_rules(steps, others[..at], handover, outlook)
    turn_is_covered(steps, others[..at], handover, outlook)
    next_is_ready(lineup, at, steps, handover)
    no_turn_beats_best(lineup, at, steps, handover)
    hands_on(others, at, handover, outlook)
    none_beats_best(others, queue, lineup, at + 1, handover_after(steps, handover, outlook))
  }
}

proof fn is_unbeaten(queue: Queue, lineup: Lineup) {
  require lineup.is_for(queue)
  claim every others: List<List<Step>> {
    if keeps_rules(others, queue, lineup) and are_marked_down(others, lineup) {
      not total(others, lineup, 0).beats(best_after(lineup, 0, Handover { day: 0 }))
        and every at, steps in others { is_covered(steps, others[..at], lineup.outlooks[at]) }
    }
  } by {
    none_beats_best(others, queue, lineup, 0, Handover { day: 0 })
  }
}

proof fn turn_is_ladder(steps: [Step], handover: Handover, queue: Queue, lineup: Lineup, at: Int) {
  require lineup.is_for(queue), 0 <= at < lineup.outlooks.size
  require takes_turn(steps, handover, lineup.outlooks[at])
  claim is_ladder(steps, queue.lots[at], queue.terms.endings)
}

spec fn are_best_turns(ladders: [List<Step>], handovers: [Handover], lineup: Lineup) -> Bool {
  handovers.size == ladders.size + 1 and every at, steps in ladders {
    is_best_turn(lineup, at, steps, handovers[at], handovers[at + 1])
  }
}

// The best turns keep the shelf's rules, and get the search's best score.
proof fn achieves_best(ladders: [List<Step>], handovers: [Handover], lineup: Lineup, at: Int) {
  require are_best_turns(ladders, handovers, lineup), ladders.size == lineup.outlooks.size
  require 0 <= at <= ladders.size,
    lineup.allows(at, handovers[at]),
    hold_shelf_until(ladders[..at], handovers[at])
  require at == ladders.size or every steps in ladders[..at] {
    every step in steps { step.price <= lineup.outlooks[at].candidates[0] }
  }

  decreases ladders.size - at
  claim total(ladders, lineup, at) == best_after(lineup, at, handovers[at])
  claim every i in at..ladders.size { shares_shelf(ladders[i], ladders[..i], lineup.outlooks[i]) }
  claim every i in at..ladders.size { is_marked_down(ladders[i], ladders[..i], lineup.outlooks[i]) }

  if at < ladders.size {
    steps = ladders[at]
    outlook = lineup.outlooks[at]
    prove is_best_turn(lineup, at, steps, handovers[at], handovers[at + 1])
    rules_from_turn(steps, ladders[..at], handovers[at], outlook)
    hands_on(ladders, at, handovers[at], outlook)

    achieves_best(ladders, handovers, lineup, at + 1)
  }
}

spec fn are_kept(ladders: [List<Step>], lineup: Lineup, from: Int) -> Bool {
  0 <= from
    and ladders.size == lineup.outlooks.size
    and every at in from..ladders.size { is_kept(ladders[at], lineup.outlooks[at]) }
}

proof fn counts_kept(ladders: [List<Step>], lineup: Lineup, at: Int) {
  require 0 <= at <= ladders.size == lineup.outlooks.size
  decreases ladders.size - at
  claim total(ladders, lineup, at).kept <= ladders.size - at
  claim (total(ladders, lineup, at).kept == ladders.size - at) == are_kept(ladders, lineup, at)

  if at < ladders.size { counts_kept(ladders, lineup, at + 1) }
}

proof fn promise_is_kept(ladders: [List<Step>], queue: Queue, lineup: Lineup) {
  require keeps_rules(ladders, queue, lineup), keeps_promise(ladders, queue), lineup.is_for(queue)
  claim are_kept(ladders, lineup, 0) and are_marked_down(ladders, lineup)

  prove every at, steps in ladders { is_kept(steps, lineup.outlooks[at]) } by {
    outlook = lineup.outlooks[at]
    prove describes(outlook, queue.lots[at], queue)
    if steps.size >= outlook.demand.size {
      prove is_as_promised(
        queue.terms.last_day_off,
        steps[outlook.demand.size - 1].price,
        queue.lots[at].price,
      )
    }
  }
}

// Ladders that keep the promise have the highest count, so any that they don't beat keep it too.
proof fn promise_is_first(ours: [List<Step>], queue: Queue, lineup: Lineup) {
  require lineup.is_for(queue), ours.size == lineup.outlooks.size
  claim total(ours, lineup, 0).kept <= ours.size
  claim (total(ours, lineup, 0).kept == ours.size) == are_kept(ours, lineup, 0)
  claim every others: List<List<Step>> {
    if keeps_rules(others, queue, lineup) and keeps_promise(others, queue) {
      are_marked_down(others, lineup) and total(others, lineup, 0).kept == ours.size
    }
  } by {
    promise_is_kept(others, queue, lineup)
    counts_kept(others, lineup, 0)
  }

  counts_kept(ours, lineup, 0)
}

proof fn dates_agree(ladder: Ladder, outlook: Outlook, queue: Queue) {
  require describes(outlook, ladder.lot, queue), ladder.terms == queue.terms
  require every day, step in ladder.steps { time.days_between(queue.terms.today, step.date) == day }
  claim ladder.keeps_promise() == is_kept(ladder.steps, outlook)
}

proof fn is_lowest(ladders: [List<Step>], queue: Queue, lineup: Lineup, at: Int) {
  require keeps_rules(ladders, queue, lineup),
    are_marked_down(ladders, lineup),
    lineup.is_for(queue)
  require 0 <= at < ladders.size

  spec day = ladders[at].size - 1
  claim is_kept(ladders[at], lineup.outlooks[at]) or every price: Money {
    if is_allowed(price, queue.lots[at], queue.terms.endings)
        and costs_at_most(price, day, ladders[..at]) {
      ladders[at][day].price <= price
    }
  }

  uses_candidates(ladders, queue, lineup, at)
}
