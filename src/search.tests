import time
import ./lots { Lot }
import ./queue { Queue }

// The lots can be priced at 1.99, 1.49 or 0.99, and must all sell today.
fn strategy_for(quantities: [Size], demand: [Size]) -> Strategy {
  today = time.Date.of(2027, 1, 1) else panic("that's a date")
  shelf = quantities.map(quantity => {
    Lot { id: "K", item: "kale", quantity, cost: 0.80, salvage: 0.50, price: 1.99, sell_by: today }
  })

  Strategy.find(Lineup.gather(Queue.form(shelf, [99, 49], today).0, (_, _, remaining) => {
    demand.map(units => min(units, remaining))
  }))
}

test "a lot is marked down if that lets the one behind it sell" {
  expect strategy_for([10], [10, 20, 21]).choose(at: 0, day: 0, stock: 10, start: 0) == 0
  expect strategy_for([10, 10], [10, 20, 21]).choose(at: 0, day: 0, stock: 10, start: 0) == 1
}

test "a lot that takes over may be dearer than the one ahead, but never cheaper" {
  strategy = strategy_for([10, 10], [10, 20, 21])
  expect strategy.choose(at: 1, day: 0, stock: 20, start: 2) == 1
  expect strategy.choose(at: 1, day: 0, stock: 20, start: 0) == 0
}

test "a lot that takes over and can sell nothing keeps its price" {
  expect strategy_for([10, 10], [10, 10, 10]).choose(at: 1, day: 0, stock: 20, start: 2) == 0
}
