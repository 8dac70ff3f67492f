// Plans for a lot that has the shelf to itself. plan.tests has those for longer queues.
import random
import time
import ./ladder { Ladder, Step }
import ./lots { Lot }
import ./plan { Plan }
import ./prices { Ending, Money }
import ./queue { Queue, Unplannable }
import ./samples { january, kale_lot, usual_endings }
import ./terms { Terms }

const usual_terms = Terms { endings: usual_endings, today: january(1) }

// Plans a queue of just this lot, or fails with the reason that it's refused.
fn plan_alone<E>(
  lot: Lot,
  terms: Terms,
  forecast: fn([Money], Size, Size) -> List<Size> fails E,
) -> Ladder {
  (alone, refused) = Queue.form([lot], terms)
  if refused.get(lot) is some(reason) { fail reason }
  Plan.find(alone, forecast).ladders[0]
}

// Plans from January 1, with the same demand every day.
fn plan_steady(lot: Lot, demand: [Size]) -> Ladder {
  plan_alone(lot, usual_terms, (_, _, remaining) => demand.map(units => min(units, remaining)))
}

fn prices_of(ladder: Ladder) -> List<Money> { ladder.steps.map(step => step.price) }

test "a lot that will sell anyway isn't marked down, and its ladder ends when it's gone" {
  expect plan_steady(kale_lot(quantity: 7, sell_by: january(5)), [4, 8, 9, 20]).steps == [
    Step { date: january(1), price: 1.99, sold: 4, left: 3 },
    Step { date: january(2), price: 1.99, sold: 3, left: 0 },
  ]
}

test "the price falls only as far and as soon as the best return takes" {
  ladder = plan_steady(kale_lot(quantity: 16, sell_by: january(3)), [4, 8, 9, 20])
  expect prices_of(ladder) == [1.99, 1.99, 1.49]
  expect ladder.expected_return() == 11.84
}

test "the return comes before selling out" {
  expect prices_of(plan_steady(kale_lot(quantity: 10, sell_by: january(1)), [9, 9, 9, 10]))
    == [1.99]
}

test "selling out settles a tie, even at the salvage value" {
  lot = kale_lot(quantity: 5, salvage: 0.99, sell_by: january(2))
  expect prices_of(plan_steady(lot, [0, 0, 0, 5])) == [1.99, 0.99]
  expect prices_of(plan_steady(lot, [0, 0, 0, 2])) == [1.99, 1.99]
}

test "a lot that can't be cleared gets the best return, counting salvage" {
  ladder = plan_steady(kale_lot(quantity: 100, sell_by: january(2)), [4, 8, 9, 12])
  expect prices_of(ladder) == [1.49, 1.49]
  expect ladder.expected_return() == -34.16
}

test "a lot that nobody wants keeps its price" {
  expect prices_of(plan_steady(kale_lot(quantity: 5, sell_by: january(3)), [0, 0, 0, 0]))
    == [1.99, 1.99, 1.99]
}

test "a sell-by date a year away isn't searched once the lot has to be gone" {
  sell_by = time.Date.of(2028, 1, 1) else panic("that's a date")
  var asked = List<Size>()
  ladder = plan_alone(
    kale_lot(quantity: 7, sell_by: sell_by),
    usual_terms,
    (_, days_left, remaining) => {
      asked.push(days_left)
      [4, 8, 9, 20].map(units => Size(min(units, remaining)))
    },
  )

  expect prices_of(ladder) == [1.99, 1.99]
  expect asked == [365, 364]
}

test "the most valuable lot that's accepted is planned without overflow" {
  quantity = Int.max_value() / 200
  lot = Lot { ..kale_lot(quantity: quantity, sell_by: january(2)), cost: 0.00, salvage: 1.99 }
  expect lot.is_countable() and not Lot { ..lot, quantity: quantity + 1 }.is_countable()
  expect plan_steady(lot, [quantity / 3]).expected_return().units == 199 * quantity
}

test "the model is told the days left, and the most units that could remain" {
  var asked = List<(Size, Size)>()
  _ = plan_alone(
    kale_lot(quantity: 30, sell_by: january(3)),
    usual_terms,
    (_, days_left, remaining) => {
      asked.push((days_left, remaining))
      [4, 8, 9, 20]
    },
  )

  expect asked == [(2, 30), (1, 26), (0, 22)]
}

test "some lots can't have a ladder" {
  lot = kale_lot(quantity: 5, sell_by: january(1))
  expect plan_steady(Lot { ..lot, quantity: 0 }, []) fails Unplannable.no_units
  expect plan_alone(
    lot,
    Terms { ..usual_terms, today: january(2) },
    (_, _, _) => [],
  ) fails Unplannable.expired
  expect plan_steady(Lot { ..lot, price: 1.20, salvage: 1.10 }, []) fails Unplannable.no_price
  expect plan_steady(Lot { ..lot, price: 0.49 }, []) fails Unplannable.no_price
}

test "a price may be up to 9,999.99 above salvage" {
  lot = kale_lot(quantity: 5, salvage: 0.99, price: 10_000.98, sell_by: january(1))
  expect prices_of(plan_steady(lot, List.filled(30_000, Size(5)))) == [10_000.49]
  expect plan_steady(Lot { ..lot, price: 10_000.99 }, []) fails Unplannable.price_too_high
}

// A slow model, from the spec's words: try every falling run of prices, and keep the best.
type Trial { cents: List<Int> = [], left: Int, takings: Int = 0 }

fn every_ladder(quantity: Int, highest_first: [Int], demand: [List<Units>]) -> List<Trial> {
  var trials: List<Trial> = [Trial { left: quantity }]
  for day in demand {
    var longer = List<Trial>()
    for trial in trials {
      if trial.left == 0 {
        longer.push(trial)
        continue
      }

      for index, cents in highest_first {
        if trial.cents.any(earlier => earlier < cents) { continue }
        sold = min(day[index], trial.left)
        longer.push(Trial {
          cents: trial.cents + [cents],
          left: trial.left - sold,
          takings: trial.takings + cents * sold,
        })
      }
    }

    trials = longer
  }

  trials
}

type Units = Int where 0 <= it <= 12
type Quantity = Int where 1 <= it <= 40
type SalvageCents = Int where 0 <= it <= 199
type Week = List<[Units; 6]> where 1 <= it.size <= 7

// `demand` has the units that each of the `permitted` prices would sell, for each day.
fn expect_best(lot: Lot, endings: [Ending], permitted: [Int], demand: [List<Units>]) {
  ladder = plan_alone(lot, Terms { ..usual_terms, endings }, (candidates, days_left, remaining) => {
    expect candidates.map(price => price.units) == permitted
    List.filled_by(
      candidates.size,
      index => min(demand[demand.size - 1 - days_left][index], remaining),
    )
  })

  salvage = lot.salvage.units
  best = every_ladder(lot.quantity, permitted, demand)
      .max_by(trial => (trial.takings + salvage * trial.left, trial.left == 0, trial.cents))
    else panic("holding the price is a ladder")

  expect ladder.steps.map(step => step.price.units) == best.cents
  expect ladder.steps.last()?.left == best.left
  expect ladder.expected_return().units == best.takings + salvage * best.left - 100 * lot.quantity
}

// The demand is arbitrary, so it may rise with the price or jump from day to day.
test "the ladder is the best of all ladders" (
  quantity: Quantity,
  salvage: SalvageCents,
  demand: Week,
) {
  lot = kale_lot(quantity: quantity, salvage: Money.units(salvage), sell_by: january(demand.size))
  permitted = [199, 149, 129, 99, 49, 29].filter(cents => cents >= salvage)
  expect_best(lot, usual_endings, permitted, demand.map(day => copy day[..]))
}

type FewEndings = List<Ending> where 1 <= it.size <= 5
type Cents = Int where 0 <= it <= 500
type FewDays = Int where 1 <= it <= 3

// Returns how many prices the lot could have.
fn check_store(
  endings: [Ending],
  salvage: Int,
  price: Int,
  quantity: Size,
  days: Int,
  seed: u64,
) -> Int {
  lot = kale_lot(
    quantity: quantity,
    salvage: Money.units(salvage),
    price: Money.units(price),
    sell_by: january(days),
  )
  var permitted = List<Int>(), rng = random.new(seed)
  for cents in reverse max(salvage, 1)..=price {
    if endings.any(ending => ending == cents % 100) { permitted.push(cents) }
  }

  if permitted.is_empty() {
    expect plan_alone(
      lot,
      Terms { ..usual_terms, endings },
      (_, _, _) => [],
    ) fails Unplannable.no_price
    return 0
  }

  // Lower prices tend to sell more, or the highest would nearly always be best.
  demand = List.filled_by(days, _ => {
    List.filled_by(permitted.size, rung => Units(rng.below(5) + 8 * rung / permitted.size))
  })

  expect_best(lot, endings, permitted, demand)
  permitted.size
}

test "the ladder is the best for any endings and shelf price" (
  endings: FewEndings,
  salvage: Cents,
  margin: Cents,
  quantity: Quantity,
  days: FewDays,
  seed: u64,
) {
  _ = check_store(endings, salvage, salvage + margin, quantity, days, seed)
}

test "the ladder is the best among many prices" {
  seed = u64(each(0..4))
  every_ending = List.filled_by(100, cents => Ending(cents))
  expect check_store(every_ending, salvage: 0, price: 100, quantity: 17, days: 2, seed) == 100
  expect check_store([0, 95, 50], salvage: 150, price: 1234, quantity: 25, days: 3, seed) == 33
  expect check_store([9, 99], salvage: 9, price: 600, quantity: 38, days: 5, seed) == 12
}
