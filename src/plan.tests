import random
import ./lots { Lot }
import ./prices { PercentOff }
import ./samples { january, kale_lot }
import ./terms { Terms }

// A slow model, from the rules in NOTES.md: each day, try every price for every lot that has a row,
// whether or not it's waiting, and keep the best plan. Prices are in cents.
const permitted: List<Int> = [199, 149, 99, 49]

data Row { cents: Int, sold: Int }
data Trial { rows: List<List<Row>>, left: List<Int> }

// The units that would sell with stock to spare, by days left and then by `permitted` price.
type Demand = List<List<Size>>

fn Trial.with_row(self, at: Int, row: Row) -> Trial {
  var next = copy self
  next.rows[at].push(row)
  next.left[at] -= row.sold
  next
}

fn is_cheap_enough(off: PercentOff?, cents: Int, lot: Lot) -> Bool {
  percent = off else return true
  100 * (lot.price.units - cents) >= percent * lot.price.units
}

fn next_rows(
  trial: Trial,
  lots: [Lot],
  at: Int,
  day: Int,
  demand: Demand,
  off: PercentOff?,
) -> List<Trial> {
  lot = lots[at]
  days_left = time.days_between(january(1), lot.sell_by) - day
  if days_left < 0 or trial.left[at] == 0 { return [trial] }

  var sold_ahead = 0, dearest_ahead = 0, is_waiting = false
  for ahead in 0..at {
    row = trial.rows[ahead].get(day) else continue
    sold_ahead += row.sold
    dearest_ahead = max(dearest_ahead, row.cents)
    if trial.left[ahead] > 0 { is_waiting = true }
  }

  lowest = permitted.filter(cents => cents >= max(lot.salvage.units, dearest_ahead)).min()
  var trials = List<Trial>()
  for index, cents in permitted {
    if cents > (trial.rows[at].last()?.cents else lot.price.units) { continue }
    if cents < lot.salvage.units or cents < dearest_ahead { continue }
    if days_left == 0 and not is_cheap_enough(off, cents, lot) and cents != lowest { continue }
    wanted = if is_waiting { 0 } else { max(demand[days_left][index] - sold_ahead, 0) }
    trials.push(trial.with_row(at, Row { cents, sold: min(wanted, trial.left[at]) }))
  }

  trials
}

fn Trial.income(self, lots: [Lot]) -> Int {
  var cents = 0
  for at, lot in lots {
    cents += @rows[at].sum(row => row.cents * row.sold) + lot.salvage.units * @left[at]
  }

  cents
}

fn Trial.broken_promises(self, lots: [Lot], off: PercentOff?) -> Int {
  var count = 0
  for at, lot in lots {
    last_day = @rows[at].get(time.days_between(january(1), lot.sell_by)) else continue
    if not is_cheap_enough(off, last_day.cents, lot) { count += 1 }
  }

  count
}

fn best_trial(lots: [Lot], demand: Demand, off: PercentOff?) -> Trial {
  var trials: List<Trial> = [
    Trial { rows: lots.map(_ => List<Row>()), left: lots.map(lot => Int(lot.quantity)) },
  ]

  for day in 0..demand.size {
    for at in 0..lots.size {
      trials = trials.flat_map(trial => next_rows(trial, lots, at, day, demand, off))
    }
  }

  trials.max_by(trial => {
    (
      -trial.broken_promises(lots, off),
      trial.income(lots),
      trial.left.count(left => left == 0),
      trial.rows.map(rows => rows.map(row => row.cents)),
    )
  }) else panic("a queue can always be priced")
}

// The demand may rise with the price or jump from day to day. Its small numbers, and salvage values
// that equal a price, make many ties.
fn expect_best(lot_count: Int, days: Int, seed: u64, off: PercentOff? = none) {
  var rng = random.new(seed)
  shelf = List.filled_by(
    lot_count,
    number => kale_lot(
      "K{number}",
      quantity: Size(1 + rng.below(if rng.below(2) == 0 { 4 } else { 14 })),
      salvage: Money.units([0, 20, 49, 49, 99, 149][rng.below(6)]),
      price: Money.units([210, 199, 199, 199, 160, 149, 99][rng.below(7)]),
      sell_by: january(1 + rng.below(days)),
    ),
  )

  slope = rng.below(4)
  demand = List.filled_by(days, _ => List.filled_by(4, index => Size(rng.below(4) + slope * index)))
  (queue, _) = Queue.form(shelf, Terms { endings: [99, 49], today: january(1), last_day_off: off })
  plan = Plan.find(queue, (candidates, days_left, remaining) => {
    candidates.map(price => min(demand[days_left][(199 - price.units) / 50], remaining))
  })

  best = best_trial(queue.lots, demand, off)
  expect plan.ladders.map(ladder => {
    ladder.steps.map(step => Row { cents: step.price.units, sold: step.sold })
  }) == best.rows

  expect plan.ladders.count(ladder => not ladder.keeps_promise())
    == best.broken_promises(queue.lots, off)
  expect plan.ladders.sum(ladder => ladder.expected_return().units + 100 * ladder.lot.quantity)
    == best.income(queue.lots)
}

test "a queue's plan is the best of all plans" (seed: u64) {
  (lot_count, days) = each((1, 6), (2, 4), (3, 3), (5, 2))
  expect_best(lot_count, days, seed)
}

test "each of a thousand small queues gets the best of all plans" {
  for seed in 0..1000 { expect_best(lot_count: 3, days: 2, u64(seed)) }
}

// The larger discounts are often below salvage, or below the price of a lot ahead.
test "with a promise, a queue's plan is the best of those that break it least" (
  seed: u64,
  off: PercentOff,
) {
  (lot_count, days) = each((1, 6), (2, 4), (3, 3), (5, 2))
  expect_best(lot_count, days, seed, off)
}

test "each of a thousand small queues gets the best of the plans that break a promise least" {
  off: PercentOff = each(10, 30, 55)
  for seed in 0..1000 { expect_best(lot_count: 3, days: 2, u64(seed), off) }
}

test "a queue with no lots has no ladders" {
  (empty, _) = Queue.form([], Terms { endings: [99], today: january(1) })
  expect Plan.find(empty, (_, _, _) => []).ladders.is_empty()
}
