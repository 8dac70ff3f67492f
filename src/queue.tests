import ./samples { january, kale_lot, usual_endings }
import ./terms { Terms }

// Returns the queue's ids, and each other lot's id and reason.
fn line_up(shelf: [Lot]) -> (Text, Text) {
  (queue, refused) = Queue.form(shelf, Terms { endings: usual_endings, today: january(7) })
  (
    queue.lots.map(lot => "{lot.id}").join(" "),
    refused.map((lot, reason) => "{lot.id}:{reason.name}").sorted().join(" "),
  )
}

test "lots queue by date, then by price, and then in input order" {
  shelf = [
    kale_lot("Z", price: 1.99, sell_by: january(9)),
    kale_lot("Y", price: 1.99, sell_by: january(8)),
    kale_lot("X", price: 1.98, sell_by: january(8)),
    kale_lot("W", price: 1.99, sell_by: january(8)),
  ]
  expect line_up(shelf) == ("X Y W Z", "")
}

test "a lot leaves the queue if it can't be priced as low as any fresher one" {
  shelf = [
    kale_lot("A", salvage: 1.50, price: 1.99, sell_by: january(7)),
    kale_lot("B", price: 1.99, sell_by: january(8)),
    kale_lot("C", price: 1.98, sell_by: january(9)),
  ]
  expect line_up(shelf) == ("B C", "A:undercut")
}

test "a lot stays if its salvage value is just the fresher lot's price" {
  expect line_up([
    kale_lot("A", salvage: 1.49, price: 1.99, sell_by: january(7)),
    kale_lot("B", price: 1.49, sell_by: january(8)),
  ]) == ("A B", "")
}

test "a cheaper lot of the same date goes first, and undercuts nothing" {
  expect line_up([
    kale_lot("A", salvage: 1.60, price: 1.99, sell_by: january(8)),
    kale_lot("B", price: 0.99, sell_by: january(8)),
  ]) == ("B A", "")
}

test "a lot that's refused undercuts nothing, and its own reason comes first" {
  shelf = [
    kale_lot("A", salvage: 1.60, price: 1.99, sell_by: january(8)),
    kale_lot("B", salvage: 1.10, price: 1.20, sell_by: january(9)),
    kale_lot("C", quantity: 0, salvage: 0.20, price: 0.49, sell_by: january(9)),
    kale_lot("D", salvage: 5.00, price: 20_000.00, sell_by: january(7)),
    kale_lot("E", salvage: 2.10, price: 2.20, sell_by: january(7)),
  ]

  expect line_up(shelf) == ("A", "B:no_price C:no_units D:price_too_high E:no_price")
}

test "a shelf may have nothing to plan" {
  expect line_up([]) == ("", "")
  expect line_up([kale_lot("A", price: 1.99, sell_by: january(6))]) == ("", "A:expired")
}
