// Which prices a lot may be marked down to.
must not panic

pub type Money = Decimal(2)

// The cents that a price may end in.
pub type Ending = Int where 0 <= it <= 99

// How far below its current price a lot is promised to be on its sell-by date.
pub type PercentOff = Int where 1 <= it <= 99

// The most prices that the model may be asked about at once. Python's memory has no limit, and each
// price takes some 150 bytes of it.
pub const max_candidates = 1_000_000

// A store's endings, which are written as in 99,49,29.
pub data Endings { cents: List<Ending> }

pub Endings is Shown {
  fn text(self) -> Text { @cents.map(ending => ending.zero_pad(2)).join(",") }
}

pub Endings is FromText {
  misfit = "must be cents from 0 to 99, with commas between them"

  fn read(text: Str) -> Endings? {
    var cents = List<Ending>()
    for part in text.split(',') { cents.push(try Ending.of(try part.trim().parse_digits(10))) }
    Endings { cents }
  }
}

// Zero is no price, even in a store that permits the ending 00.
pub spec fn is_permitted(price: Money, endings: [Ending]) -> Bool {
  price > 0 and any ending in endings { price.units % 100 == ending }
}

// Returns the nearest permitted price at or below `target`, or none if there isn't one.
fn round_down(target: Money, endings: [Ending]) -> Money? {
  claim if result is some(price) { price <= target and is_permitted(price, endings) }
  claim every other: Money {
    if other <= target and is_permitted(other, endings) { result is some(price) and other <= price }
  }

  var price = target
  while price > 0 {
    if endings.has(price.units % 100) { return price }
    price -= 0.01
  }

  none
}

// The spec's rounding rule: `target` moves down to the nearest permitted ending, unless that would
// cross salvage, in which case `previous` is held.
fn round_or_hold(target: Money, previous: Money, salvage: Money, endings: [Ending]) -> Money {
  claim result
    == if round_down(target, endings) is some(price) and price >= salvage {
      price
    } else {
      previous
    }

  rounded = round_down(target, endings) else return previous
  if rounded < salvage { previous } else { rounded }
}

// Says whether there are any `candidates`, without listing them.
pub fn has_candidate(current: Money, salvage: Money, endings: [Ending]) -> Bool {
  claim result == any price: Money { salvage <= price <= current and is_permitted(price, endings) }

  round_down(current, endings) is some(price) and price >= salvage
}

// Returns every permitted price from `current` down to `salvage`, highest first.
pub fn candidates(current: Money, salvage: Money, endings: [Ending]) -> List<Money> {
  claim every price in result { salvage <= price <= current and is_permitted(price, endings) }
  claim result.size <= max(current.units - salvage.units + 1, 0)
  claim every i in 0..result.size {
    every j in i + 1..result.size { result[j] < result[i] }
  }

  claim every price: Money {
    if salvage <= price <= current and is_permitted(price, endings) { result.has(price) }
  }

  // There's no earlier step to hold here, since `current` itself may not be permitted.
  var price = round_down(current, endings) else return []
  if price < salvage { return [] }

  var found: List<Money> = [price]
  loop {
    invariant every other: Money {
      if price <= other <= current and is_permitted(other, endings) { found.has(other) }
    }

    next = round_or_hold(price - 0.01, price, salvage, endings)
    if next == price { return found }
    found.push(next)
    price = next
  }
}

pub spec fn is_off_by(percent: PercentOff, price: Money, current: Money) -> Bool {
  (current.units - price.units) * 100 >= current.units * percent
}

// With no promise, a lot may keep its `current` price to the end.
pub spec fn is_as_promised(promise: PercentOff?, price: Money, current: Money) -> Bool {
  if promise is some(percent) { is_off_by(percent, price, current) } else { price <= current }
}

// Returns the most that a lot may cost on its sell-by date, whatever that ends in.
pub fn promised_price(current: Money, promise: PercentOff?) -> Money {
  proved require current >= 0
  claim every price: Money { (price <= result) == is_as_promised(promise, price, current) }

  percent = promise else return current
  Money.units(current.units.mul_div(100 - percent, 100, :floor) else never)
}
