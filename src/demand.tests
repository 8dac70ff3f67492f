// These tests run the real Python.
import random

fn load(history: [Sale]) -> Model {
  :ok(model) = Model.load(history) else panic("the model didn't load")
  model
}

fn kale(price: Price, days_left: Size, sold: Size) -> Sale {
  Sale { item: "kale", price, days_left, sold }
}

test "the model learns how price and age change demand" {
  // 50 cents off doubles the sales, and a lot's last day has half the sales of the day before.
  model = load(
    [kale(2.00, 1, 400), kale(1.50, 1, 800), kale(2.00, 0, 200), kale(1.50, 0, 400)].flat_map(
      sale => List.filled(1000, sale)
    )
  )

  // Beyond those prices, 50 cents only multiplies them by e^(2.25 * 0.50 / 1.75), which is 1.902.
  expect model.forecast("kale", [2.50, 2.00, 1.75, 1.50, 1.00], 1, 5000)
    == :ok(:units([210, 400, 566, 800, 1522]))
  expect model.forecast("kale", [2.00, 1.50, 1.00], 0, 5000) == :ok(:units([200, 400, 761]))
}

test "an item that has only had one price is assumed to sell more when it's cheaper" {
  // Half the price multiplies demand by e^0.75.
  expect load([kale(2.00, 3, 10)]).forecast("kale", [2.00, 1.00], 0, 99) == :ok(:units([10, 21]))
}

// A day's sales of kale at `price`, with more in stock than could ever sell.
fn daily_demand(model: Model, price: Money, days_left: Size) -> Int {
  :ok(:units([units])) =
    model.forecast("kale", [price], days_left, 1 << 40) else panic("kale has sold")
  units
}

test "the ups and downs of a few fresh days don't make a rush on the sell-by date" {
  model = load(
    [
      (9, 310),
      (8, 240),
      (7, 290),
      (6, 220),
      (5, 390),
      (9, 250),
      (8, 330),
      (7, 270),
      (6, 380),
      (5, 340),
    ].map(((days_left, sold)) => kale(2.49, Size(days_left), Size(sold)))
  )

  expect 150 < daily_demand(model, 2.49, days_left: 0) < 600
}

test "one slow day at a small discount doesn't show that markdowns fail" {
  var history = [(2, 310), (1, 240), (0, 290), (2, 220), (1, 390), (0, 350)].map(
    ((days_left, sold)) => kale(2.49, Size(days_left), Size(sold))
  )
  history.push(kale(2.29, 1, 240))
  model = load(history)
  expect daily_demand(model, 1.49, days_left: 0) > daily_demand(model, 2.49, days_left: 0) * 5 / 4
}

test "an item that sold best in its dearest weeks isn't forecast to sell more at a higher price" {
  model = load(List.filled(14, kale(3.99, 2, 40)) + List.filled(14, kale(3.49, 2, 20)))
  expect model.forecast("kale", [5.99, 3.99, 1.99], 2, 300) == :ok(:units([12, 27, 60]))
}

type ShelfCents = Int where 100 <= it <= 2000
type PercentCheaper = Int where 5 <= it <= 50
type PercentBusier = Int where 20 <= it <= 300
type Busy = Int where 2000 <= it <= 9000  // Rounding such forecasts makes little difference.
type Weeks = Int where 2 <= it <= 8

fn is_near(actual: F64, wanted: F64) -> Bool { (actual / wanted - 1.0).abs() < 0.01 }

// Only the cheap, quiet weeks had old stock, so the effect of age depends on that of price.
test "any history of a dear, busy season gets the default effect of price, and fits the rest" (
  cents: ShelfCents,
  off: PercentCheaper,
  busier: PercentBusier,
  fresh_sold: Busy,
  old_sold: Busy,
  weeks: (Weeks, Weeks, Weeks),
) {
  dear = Price(Money.units(cents))
  cheap = Price(Money.units(cents * (100 - off) / 100))
  fresh = List.filled(7 * weeks.0, kale(dear, 4, fresh_sold * (100 + busier) / 100))
    + List.filled(7 * weeks.1, kale(cheap, 4, fresh_sold))
  aged = List.filled(7 * weeks.2, kale(cheap, 0, old_sold))
  history = fresh + aged
  model = load(history)

  // Each tenth of the usual price that's taken off sells 16.2% more.
  usual = F64(history.sum(sale => sale.price.units)) / F64(history.size)
  tenths_off = 10.0 * F64(dear.units - cheap.units) / usual
  gain = F64(daily_demand(model, cheap, 4)) / F64(daily_demand(model, dear, 4))
  expect is_near(gain, F64(1.162).pow(tenths_off))

  // The forecasts add up to what was sold, at each age and so in all.
  for days in [fresh, aged] {
    forecast = days.sum(sale => daily_demand(model, sale.price, sale.days_left))
    expect is_near(F64(forecast), F64(days.sum(sale => sale.sold)))
  }
}

// The true demand that a made-up history is drawn from. `usual` is for a fresh lot at 2.49.
type Shoppers { usual: F64, price_effect: F64, age_effect: F64 }

fn Shoppers.demand(self, price: Money, days_left: Size) -> F64 {
  discount = 1.0 - F64(price.units) / 249.0
  @usual * (@age_effect / F64(1 + days_left) - @price_effect * discount).exp()
}

// Draws 100 histories, in which any day may sell up to half more or less than its true demand.
// Returns how many of them forecast the sell-by date to within `factor`, at 2.49 and at 1.49.
fn Shoppers.close_forecasts(
  self,
  days: Int,
  prices: [Price],
  all_days_left: [Size],
  factor: F64,
) -> Int {
  var rng = random.new(1), close = 0
  for _ in 0..100 {
    var history = List<Sale>()
    for _ in 0..days {
      price = prices[rng.below(prices.size)]
      days_left = all_days_left[rng.below(all_days_left.size)]
      sold = @demand(price, days_left) * (0.5 + rng.float())
      history.push(kale(price, days_left, Size(sold.round().to_int() else panic("it's finite"))))
    }

    model = load(history)
    tried: List<Money> = [2.49, 1.49]
    ratios = tried.map(price => F64(daily_demand(model, price, 0)) / @demand(price, 0))
    if ratios.all(ratio => 1.0 / factor < ratio < factor) { close += 1 }
  }

  close
}

test "a noisy history that shows little gives sane forecasts, however busy the item is" {
  shoppers = Shoppers { usual: each(30.0, 300.0, 3000.0), price_effect: -1.5, age_effect: 0.0 }
  days = each(4, 14, 60)
  expect shoppers.close_forecasts(days, [2.49, 2.49, 2.49, 2.29], [5, 6, 7, 8, 9], factor: 2.0)
    >= 75
}

test "a noisy history that shows a lot is learned from, however busy the item is" {
  (price_effect, age_effect) = each((-0.5, 0.5), (-3.0, -1.0))
  shoppers = Shoppers { usual: each(30.0, 3000.0), price_effect, age_effect }
  expect shoppers.close_forecasts(200, [2.49, 1.99, 1.49], [0, 1, 2, 3, 4], factor: 1.2) >= 95
}

test "a forecast stops at the units remaining" {
  model = load([kale(2.00, 3, 10)])
  expect model.forecast("kale", [2.00, 1.00], 0, 15) == :ok(:units([10, 15]))
  expect model.forecast("kale", [2.00, 1.00], 0, 0) == :ok(:units([0, 0]))
}

test "an item that never sold has no forecast" {
  expect load([kale(2.00, 3, 0)]).forecast("kale", [2.00, 0.01], 0, 99) == :ok(:never_sold)
}

test "an item with no history has no forecast" {
  expect load([kale(2.00, 3, 10)]).forecast("bread", [2.00], 0, 99) == :ok(:no_history)
}

// The port's guarded claim fails this test if a forecast is out of range.
test "any history gives forecasts in range" (
  first: (Price, Size, Size),
  more: List<(Price, Size, Size)>,
  candidates: List<Price>,
  days_left: Size,
  remaining: Size,
) {
  var history = more.map(((price, days_to_go, sold)) => kale(price, days_to_go, sold))
  history.push(kale(first.0, first.1, first.2))
  answer = load(history)
    .forecast("kale", candidates.map(price => Money.units(price.units)), days_left, remaining)
  if history.any(sale => sale.sold > 0) {
    expect answer is :ok(:units(_))
  } else {
    expect answer == :ok(:never_sold)
  }
}

type Cents = Int where 1 <= it <= 999
type DaysLeft = Int where 0 <= it <= 14
type Sold = Int where 0 <= it <= 500

// Without a sale, there would be no forecasts to compare.
type Days = List<(Cents, DaysLeft, Sold)> where it.any(((_, _, sold)) => sold > 0)

fn history_of(days: Days) -> List<Sale> {
  days.map(((cents, days_to_go, sold)) => kale(Price(Money.units(cents)), days_to_go, sold))
}

test "whatever the history, a higher price never sells more" (days: Days, days_left: DaysLeft) {
  model = load(history_of(days))
  rising: List<Money> = [0.29, 0.99, 2.49, 4.99, 9.99, 19.99]
  expect rising.map(price => daily_demand(model, price, days_left)).reversed().is_sorted()
}

test "beyond the history's ages, a forecast is that of the nearest age in it" (
  days: Days,
  cents: Cents,
) {
  history = history_of(days)
  model = load(history)
  price = Money.units(cents)
  all_days_left = history.map(sale => sale.days_left).sorted()
  (fewest, most) = (all_days_left[0], all_days_left[all_days_left.size - 1])
  for older in 0..fewest {
    expect daily_demand(model, price, Size(older)) == daily_demand(model, price, fewest)
  }

  for fresher in [most + 1, most + 7, 365] {
    expect daily_demand(model, price, Size(fresher)) == daily_demand(model, price, most)
  }
}

// How many times as much a cut of `cents` may sell, beyond the prices in the history.
// That's 1.5 times the default effect, or 25.2% more for each tenth of the average price.
fn most_gain(history: [Sale], cents: Int) -> F64 {
  average = F64(history.sum(sale => sale.price.units)) / F64(history.size)
  (2.25 * F64(cents) / average).exp()
}

test "beyond any history's prices, a cut never sells less, nor more than the limit allows" (
  days: Days,
  days_left: DaysLeft,
  step: Cents,
) {
  history = history_of(days)
  model = load(history)
  cents = history.map(sale => sale.price.units).sorted()
  (lowest, highest) = (cents[0], cents[cents.size - 1])
  for (low, high) in [(max(lowest - step, 1), lowest), (highest, highest + step)] {
    cheap = F64(daily_demand(model, Money.units(low), days_left))
    dear = F64(daily_demand(model, Money.units(high), days_left))
    expect dear <= cheap

    // Each forecast was rounded by up to half a unit.
    expect cheap - 0.5 <= (dear + 0.5) * most_gain(history, high - low)
  }
}

test "price has its fitted effect within the history, and the weaker of that and the limit beyond" (
  dear: ShelfCents,
  off: PercentCheaper,
  busier: PercentBusier,
  quiet: Busy,
  further: PercentCheaper,
) {
  cheap = dear * (100 - off) / 100
  busy = quiet * (100 + busier) / 100
  history = List.filled(270, kale(Price(Money.units(dear)), 1, quiet))
    + List.filled(90, kale(Price(Money.units(cheap)), 1, busy))
  model = load(history)

  step = cheap * further / 100
  fitted_gain = (F64(busy) / F64(quiet)).pow(F64(step) / F64(dear - cheap))
  gain = min(fitted_gain, most_gain(history, step))
  wanted: List<(Int, F64)> = [
    (cheap - step, F64(busy) * gain),
    (cheap, F64(busy)),
    (dear, F64(quiet)),
    (dear + step, F64(quiet) / gain),
  ]

  for (cents, units) in wanted {
    expect is_near(F64(daily_demand(model, Money.units(cents), 1)), units)
  }
}

test "the history is read from CSV" {
  header = "item,price,days_left,sold\n"
  expect parse_history(header + "kale, 2.49,3,12\n") == [kale(2.49, 3, 12)]
  expect parse_history(header + "kale,0.00,3,12\n") fails csv.RecordError { column: "price", .. }
  expect parse_history(header + "kale,2.49,3,-1\n") fails csv.RecordError { column: "sold", .. }
}
