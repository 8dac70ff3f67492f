import ./samples { usual_endings }

test "a price is rounded down to the nearest ending" {
  expect round_down(2.98, usual_endings) == 2.49
  expect round_down(2.49, usual_endings) == 2.49
  expect round_down(2.28, usual_endings) == 1.99
  expect round_down(0.28, usual_endings) is none
}

test "the previous price is held if rounding would cross salvage" {
  expect round_or_hold(1.20, previous: 1.49, salvage: 1.00, endings: usual_endings) == 1.49
  expect round_or_hold(1.20, previous: 1.49, salvage: 0.99, endings: usual_endings) == 0.99
  expect round_or_hold(0.20, previous: 0.49, salvage: 0.00, endings: usual_endings) == 0.49
}

test "the candidates run from the current price down to salvage" {
  expect candidates(2.60, 1.29, usual_endings) == [2.49, 2.29, 1.99, 1.49, 1.29]
  expect candidates(1.99, 1.99, usual_endings) == [1.99]
}

test "the order of the endings and any repeats don't matter" {
  expect candidates(1.50, 0.40, [49, 99, 49]) == [1.49, 0.99, 0.49]
}

test "free is never a candidate" { expect candidates(2.00, 0.00, [0]) == [2.00, 1.00] }

test "there may be no candidate" {
  expect candidates(1.20, 1.10, usual_endings).is_empty()
  expect candidates(0.99, 1.49, usual_endings).is_empty()
  expect candidates(0.99, 0.00, []).is_empty()
}

test "endings are read from a list" {
  expect Endings.read("99, 05,0")?.cents == [99, 5, 0]
  expect Endings.read(each("", "99,", "100", "-1", ".99")) is none
}

test "exactly the promised discount is enough, and a fraction of a cent less isn't" {
  expect promised_price(2.98, 50) == 1.49
  expect promised_price(2.97, 50) == 1.48
  expect promised_price(1.99, 1) == 1.97
  expect promised_price(0.99, 99) == 0.00
  expect promised_price(1.99, none) == 1.99
}

test "the highest price can be discounted without overflow" {
  expect promised_price(Money.units(Int.max_value()), 50).units == Int.max_value() / 2
}
