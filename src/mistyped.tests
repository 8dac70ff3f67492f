import ./demand { Price }

fn prices_left_out(prices: [Price]) -> List<Price> {
  history = prices.map(price => Sale { item: "kale", price, days_left: 2, sold: 10 })
  sift(history).left_out.map(sale => sale.price)
}

// Without the two rows at 500.00, the median would be 1.00.
test "the median is taken just once" {
  expect prices_left_out([500.00, 1.00, 10.00, 500.00, 1.00]) == [500.00, 500.00]
}

test "a price that's far too low is kept" { expect prices_left_out([2.49, 0.02, 2.49]).is_empty() }

test "the largest prices don't overflow" {
  largest: Price = 92233720368547758.07
  expect prices_left_out([largest]).is_empty()
  expect prices_left_out([largest, 9223372036854775.81]).is_empty()
  expect prices_left_out([largest, 9223372036854775.80]) == [largest]
}
