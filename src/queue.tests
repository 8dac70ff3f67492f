fn january(day: Int) -> time.Date { time.Date.of(2027, 1, day) else panic("that's a date") }

fn kale(id: Str, price: lots.Amount, day: Int, salvage: lots.Amount = 0.20) -> Lot {
  Lot { id, item: "kale", quantity: 5, cost: 0.80, salvage, price, sell_by: january(day) }
}

// Returns the queue's ids, and each other lot's id and reason.
fn line_up(shelf: [Lot]) -> (Text, Text) {
  (queue, refused) = Queue.form(shelf, [99, 49, 29], january(7))
  (
    queue.lots.map(lot => "{lot.id}").join(" "),
    refused.map((lot, reason) => "{lot.id}:{reason.name}").sorted().join(" "),
  )
}

test "lots queue by date, then by price, and then in input order" {
  shelf = [kale("Z", 1.99, 9), kale("Y", 1.99, 8), kale("X", 1.98, 8), kale("W", 1.99, 8)]
  expect line_up(shelf) == ("X Y W Z", "")
}

test "a lot leaves the queue if it can't be priced as low as any fresher one" {
  shelf = [kale("A", 1.99, 7, salvage: 1.50), kale("B", 1.99, 8), kale("C", 1.98, 9)]
  expect line_up(shelf) == ("B C", "A:undercut")
}

test "a lot stays if its salvage value is just the fresher lot's price" {
  expect line_up([kale("A", 1.99, 7, salvage: 1.49), kale("B", 1.49, 8)]) == ("A B", "")
}

test "a cheaper lot of the same date goes first, and undercuts nothing" {
  expect line_up([kale("A", 1.99, 8, salvage: 1.60), kale("B", 0.99, 8)]) == ("B A", "")
}

test "a lot that's refused undercuts nothing, and its own reason comes first" {
  shelf = [
    kale("A", 1.99, 8, salvage: 1.60),
    kale("B", 1.20, 9, salvage: 1.10),
    Lot { ..kale("C", 0.49, 9), quantity: 0 },
    kale("D", 20_000.00, 7, salvage: 5.00),
    kale("E", 2.20, 7, salvage: 2.10),
  ]

  expect line_up(shelf) == ("A", "B:no_price C:no_units D:price_too_high E:no_price")
}

test "a shelf may have nothing to plan" {
  expect line_up([]) == ("", "")
  expect line_up([kale("A", 1.99, 6)]) == ("", "A:expired")
}
