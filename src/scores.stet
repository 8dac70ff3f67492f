// What it means for one plan to be better than another. This is all for proofs.
//
// A lot is named by `at`, its place in the queue. Its score includes those of the lots behind it.
import ./lineup { Handover, Lineup }
import ./outlook { left_after }

// What the rest of a plan achieves. `kept` counts the lots that keep the promise. The income is in
// cents, and includes any salvage.
pub spec data Score { kept: Int = 0, income: Int, sold_out: Int = 0 }

// The promise comes first, then the money, and how many lots sell out only settles a tie.
pub spec fn Score.beats(self, other: Score) -> Bool {
  if @kept != other.kept { return @kept > other.kept }
  if @income == other.income { @sold_out > other.sold_out } else { @income > other.income }
}

pub spec fn Score.plus(self, other: Score) -> Score {
  Score {
    kept: @kept + other.kept,
    income: @income + other.income,
    sold_out: @sold_out + other.sold_out,
  }
}

// The best score from the moment that a lot goes on sale. The search works this out.
pub spec fn best_after(lineup: Lineup, at: Int, handover: Handover) -> Score {
  require lineup.allows(at, handover)
  decreases (lineup.outlooks.size - at, 1, 0, 0)

  if at == lineup.outlooks.size { return Score { income: 0 } }
  (stock, rung) = handover.start(lineup.outlooks[at])
  best_from(lineup, at, handover.day, stock, rung)
}

// The best score from the morning of `day`, at `rung` or below. A lot that takes over in mid-day
// mustn't be cheaper than the one ahead, so it's at `rung` or above. After its sell-by date,
// `rung` is the one that it ended on.
pub spec fn best_from(lineup: Lineup, at: Int, day: Size, stock: Size, rung: Int) -> Score {
  require lineup.lists(at, day, stock), 0 <= rung < lineup.outlooks[at].candidates.size
  decreases (
    lineup.outlooks.size - at,
    0,
    lineup.outlooks[at].demand.size - day,
    if lineup.outlooks[at].takes_over_with(stock) {
      rung + 1
    } else {
      lineup.outlooks[at].candidates.size - rung
    },
  )

  outlook = lineup.outlooks[at]
  if day == outlook.demand.size {
    price = outlook.candidates[rung]
    kept = if price <= outlook.promised { 1 } else { 0 }
    return best_after(lineup, at + 1, Handover { day, price })
      .plus(Score { kept, income: outlook.salvage.units * stock })
  }

  here = best_at(lineup, at, day, stock, rung)
  next = if outlook.takes_over_with(stock) { rung - 1 } else { rung + 1 }
  highest = outlook.highest_rung(day)
  if (next < rung and next < highest) or next == outlook.candidates.size { return here }
  other = best_from(lineup, at, day, stock, next)
  if rung < highest or other.beats(here) { other } else { here }
}

// The same, if `day` has to sell at exactly `rung`.
pub spec fn best_at(lineup: Lineup, at: Int, day: Size, stock: Size, rung: Int) -> Score {
  require lineup.lists(at, day, stock), day < lineup.outlooks[at].demand.size
  require 0 <= rung < lineup.outlooks[at].candidates.size
  decreases (lineup.outlooks.size - at, 0, lineup.outlooks[at].demand.size - day, 0)

  outlook = lineup.outlooks[at]
  price = outlook.candidates[rung]
  left = left_after(outlook.quantity, stock, outlook.demand[day][rung])
  takings = price.units * (min(stock, outlook.quantity) - left)
  if left > 0 {
    return best_from(lineup, at, day + 1, left, rung).plus(Score { income: takings })
  }

  kept = if day + 1 < outlook.demand.size or price <= outlook.promised { 1 } else { 0 }
  best_after(lineup, at + 1, Handover { day, sold: stock, price })
    .plus(Score { kept, income: takings, sold_out: 1 })
}
