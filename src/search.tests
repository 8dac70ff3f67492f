import ./queue { Queue }
import ./samples { january, kale_lot }
import ./terms { Terms }

// The lots can be priced at 1.99, 1.49 or 0.99, and must all sell today.
fn strategy_for(quantities: [Size], demand: [Size]) -> Strategy {
  shelf = quantities.map(quantity => kale_lot(quantity: quantity, sell_by: january(1)))
  (queue, _) = Queue.form(shelf, Terms { endings: [99, 49], today: january(1) })
  Strategy.find(Lineup.gather(queue, (_, _, remaining) => {
    demand.map(units => min(units, remaining))
  }))
}

test "a lot is marked down if that lets the one behind it sell" {
  expect strategy_for([10], [10, 20, 21]).choose(at: 0, day: 0, stock: 10, start: 0) == 0
  expect strategy_for([10, 10], [10, 20, 21]).choose(at: 0, day: 0, stock: 10, start: 0) == 1
}

test "a lot that takes over may be dearer than the one ahead, but never cheaper" {
  strategy = strategy_for([10, 10], [10, 20, 21])
  expect strategy.choose(at: 1, day: 0, stock: 20, start: 2) == 1
  expect strategy.choose(at: 1, day: 0, stock: 20, start: 0) == 0
}

test "a lot that takes over and can sell nothing keeps its price" {
  expect strategy_for([10, 10], [10, 10, 10]).choose(at: 1, day: 0, stock: 20, start: 2) == 0
}
