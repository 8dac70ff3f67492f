// Finds the rows of history whose prices must be mistakes, such as 249.00 for 2.49.
must only panic explicitly

import ./demand { Sale }

// A row is left out if its price is at least this many times its item's median.
pub const times_median = 10

pub data Sifted { kept: List<Sale> = [], left_out: List<Sale> = [] }

// Each median is of all its item's rows, including those that are then left out.
pub fn sift(take history: List<Sale>) -> Sifted {
  medians = median_prices(history)
  var sifted = Sifted {}
  for sale in take history {
    // Multiplying the median instead could overflow.
    if sale.price.units / times_median >= medians[sale.item] {
      sifted.left_out.push(sale)
    } else {
      sifted.kept.push(sale)
    }
  }

  sifted
}

// Returns each item's median price, in cents.
fn median_prices(history: [Sale]) -> Map<Text, Int> {
  var by_item = Map<Text, List<Int>>()
  for sale in history { by_item.get_or_insert(sale.item, []).push(sale.price.units) }

  var medians = Map<Text, Int>()
  for item, cents in by_item { medians[item] = lower_median(cents) }
  medians
}

fn lower_median(cents: [Int]) -> Int {
  proved require cents.size > 0

  cents.sorted()[(cents.size - 1) / 2]
}
