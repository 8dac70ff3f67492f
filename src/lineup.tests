import ./samples { january, kale_lot }
import ./terms { Terms }

fn queue_of(shelf: [Lot]) -> Queue {
  Queue.form(shelf, Terms { endings: [99, 49], today: january(1) }).0
}

// Returns what the model is asked, if 10 a day sell at 1.99 and 15 at 1.49.
fn questions(shelf: [Lot]) -> List<Text> {
  var asked = List<Text>()
  _ = Lineup.gather(queue_of(shelf), (candidates, days_left, remaining) => {
    asked.push("{candidates} {days_left} {remaining}")
    candidates.map(price => Size(min(if price == 1.99 { 10 } else { 15 }, remaining)))
  })

  asked
}

test "a lot that may take over in mid-day is forecast with the units that sell ahead of it" {
  expect questions([
    kale_lot("A", quantity: 4, salvage: 1.40, sell_by: january(1)),
    kale_lot("B", quantity: 3, salvage: 1.40, sell_by: january(1)),
    kale_lot("C", quantity: 5, salvage: 1.40, sell_by: january(2)),
  ]) == ["[1.99, 1.49] 0 4", "[1.99, 1.49] 0 7", "[1.99, 1.49] 1 12", "[1.99, 1.49] 0 2"]
}

test "a lot isn't forecast for days when it has to wait" {
  expect questions([
    kale_lot("A", quantity: 40, salvage: 1.40, sell_by: january(2)),
    kale_lot("B", quantity: 3, salvage: 1.40, sell_by: january(2)),
    kale_lot("C", quantity: 5, salvage: 1.40, sell_by: january(3)),
  ]) == ["[1.99, 1.49] 1 40", "[1.99, 1.49] 0 30", "[1.99, 1.49] 0 5"]
}

test "a lot's prices start no higher than a fresher lot's" {
  expect questions([
    kale_lot("A", quantity: 40, salvage: 1.40, sell_by: january(1)),
    kale_lot("B", quantity: 3, salvage: 1.40, price: 1.75, sell_by: january(2)),
  ]) == ["[1.49] 0 40", "[1.49] 0 3"]
}

test "a queue can be counted until its value or its units overflow" {
  one_more = kale_lot("B", quantity: 1, price: 1.99)
  most = Int.max_value() / 199
  expect queue_of([kale_lot("A", quantity: most - 1, price: 1.99), one_more]).is_countable()
  expect not queue_of([kale_lot("A", quantity: most, price: 1.99), one_more]).is_countable()

  cheap = kale_lot("A", quantity: Size.largest() - 1, salvage: 0.00, price: 0.49)
  expect queue_of([cheap, one_more]).is_countable()
  expect not queue_of([cheap, Lot { ..one_more, quantity: 2 }]).is_countable()
}
