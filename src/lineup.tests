fn january(day: Int) -> time.Date { time.Date.of(2027, 1, day) else panic("that's a date") }

fn kale(id: Str, quantity: Size, day: Int, price: lots.Amount = 1.99) -> Lot {
  Lot { id, item: "kale", quantity, cost: 0.80, salvage: 1.40, price, sell_by: january(day) }
}

fn queue_of(shelf: [Lot]) -> Queue { Queue.form(shelf, [99, 49], january(1)).0 }

// Returns what the model is asked, if 10 a day sell at 1.99 and 15 at 1.49.
fn questions(shelf: [Lot]) -> List<Text> {
  var asked = List<Text>()
  _ = Lineup.gather(queue_of(shelf), (candidates, days_left, remaining) => {
    asked.push("{candidates} {days_left} {remaining}")
    candidates.map(price => Size(min(if price == 1.99 { 10 } else { 15 }, remaining)))
  })

  asked
}

test "a lot that may take over in mid-day is forecast with the units that sell ahead of it" {
  expect questions([kale("A", 4, 1), kale("B", 3, 1), kale("C", 5, 2)])
    == ["[1.99, 1.49] 0 4", "[1.99, 1.49] 0 7", "[1.99, 1.49] 1 12", "[1.99, 1.49] 0 2"]
}

test "a lot isn't forecast for days when it has to wait" {
  expect questions([kale("A", 40, 2), kale("B", 3, 2), kale("C", 5, 3)])
    == ["[1.99, 1.49] 1 40", "[1.99, 1.49] 0 30", "[1.99, 1.49] 0 5"]
}

test "a lot's prices start no higher than a fresher lot's" {
  expect questions([kale("A", 40, 1), kale("B", 3, 2, price: 1.75)])
    == ["[1.49] 0 40", "[1.49] 0 3"]
}

test "a queue can be counted until its value or its units overflow" {
  most = Int.max_value() / 199
  expect queue_of([kale("A", most - 1, 1), kale("B", 1, 1)]).is_countable()
  expect not queue_of([kale("A", most, 1), kale("B", 1, 1)]).is_countable()

  cheap = Lot { ..kale("A", Size.largest() - 1, 1, price: 0.49), salvage: 0.00 }
  expect queue_of([cheap, kale("B", 1, 1)]).is_countable()
  expect not queue_of([cheap, kale("B", 2, 1)]).is_countable()
}
