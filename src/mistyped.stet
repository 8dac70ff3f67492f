// Finds the rows of history whose prices must be mistakes, such as 249.00 for 2.49.
must only panic explicitly

import ./demand { Sale }

// A row is left out if its price is at least this many times its item's median.
pub const times_median = 10

pub data Sifted { kept: List<Sale> = [], left_out: List<Sale> = [] }

// The lower median is at most a tenth of this row's price just when half or more of the prices are.
pub spec fn is_mistyped(sale: Sale, history: [Sale]) -> Bool {
  is_half_within(sale.price.units / 10, prices_of(sale.item, history))
}

spec fn is_half_within(limit: Int, cents: [Int]) -> Bool {
  2 * cents.count(price => price <= limit) >= cents.size
}

spec fn prices_of(item: Str, history: [Sale]) -> [Int] {
  history.filter(sale => sale.item == item).map(sale => sale.price.units)
}

// Each median is of all its item's rows, including those that are then left out.
pub fn sift(take history: List<Sale>) -> Sifted {
  claim result.left_out == (old history).filter(sale => is_mistyped(sale, old history))
  claim result.kept == (old history).filter(sale => not is_mistyped(sale, old history))
  claim result.kept.size + result.left_out.size == (old history).size

  medians = median_prices(history)
  var sifted = Sifted {}
  for at, sale in take history {
    invariant sifted.left_out == (old history)[..at].filter(done => is_mistyped(done, old history))
    invariant sifted.kept == (old history)[..at].filter(done => not is_mistyped(done, old history))

    // Multiplying the median instead could overflow.
    if sale.price.units / times_median >= medians[sale.item] {
      sifted.left_out.push(sale)
    } else {
      sifted.kept.push(sale)
    }
  }

  sifted
}

// Returns each item's median price, in cents.
fn median_prices(history: [Sale]) -> Map<Text, Int> {
  claim every sale in history { result.has(sale.item) }
  claim every item, median in result { is_lower_median(median, prices_of(item, history)) }

  var by_item = Map<Text, List<Int>>()
  for at, sale in history {
    invariant every done in history[..at] { by_item.has(done.item) }
    invariant every item, cents in by_item {
      cents.size > 0 and cents == prices_of(item, history[..at])
    }

    by_item.get_or_insert(sale.item, []).push(sale.price.units)
  }

  var medians = Map<Text, Int>()
  for item, cents in by_item { medians[item] = lower_median(cents) }
  medians
}

spec fn is_lower_median(median: Int, cents: [Int]) -> Bool {
  every limit: Int { (median <= limit) == is_half_within(limit, cents) }
}

fn lower_median(cents: [Int]) -> Int {
  proved require cents.size > 0
  claim is_lower_median(result, cents)

  rising = cents.sorted()
  middle = (cents.size - 1) / 2
  prove every limit: Int { (rising[middle] <= limit) == is_half_within(limit, cents) } by {
    count_passes(rising, middle, limit)
  }

  rising[middle]
}

proof fn count_passes(rising: [Int], at: Int, limit: Int) {
  require rising.is_sorted(), 0 <= at < rising.size
  claim (rising[at] <= limit) == (rising.count(price => price <= limit) > at)
}
