// What it means for one ladder to be better than another. This is all for proofs.
import ./outlook { Outlook }
import ./prices { Money }

// What the rest of a ladder achieves. The income is in cents, and includes any salvage.
pub spec data Score { clears: Bool, income: Int }

// The money comes first, and selling out only settles a tie.
pub spec fn Score.beats(self, other: Score) -> Bool {
  if @income == other.income { @clears and not other.clears } else { @income > other.income }
}

pub spec fn Score.plus(self, takings: Int) -> Score { Score { ..self, income: @income + takings } }

// The best score from the morning of `day`, at `rung` or below. The search works this out.
pub spec fn best_from(outlook: Outlook, day: Int, stock: Int, rung: Int) -> Score {
  require 0 <= day, 0 <= rung < outlook.candidates.size
  decreases (max(outlook.demand.size - day, 0), outlook.candidates.size - rung, 1)

  if stock <= 0 { return Score { clears: true, income: 0 } }
  if day >= outlook.demand.size {
    return Score { clears: false, income: outlook.salvage.units * stock }
  }

  here = best_at(outlook, day, stock, rung)
  if rung + 1 == outlook.candidates.size { return here }
  lower = best_from(outlook, day, stock, rung + 1)
  if lower.beats(here) { lower } else { here }
}

// The same, if `day` has to sell at exactly `rung`.
pub spec fn best_at(outlook: Outlook, day: Int, stock: Int, rung: Int) -> Score {
  require 0 <= day < outlook.demand.size, 0 <= rung < outlook.candidates.size
  decreases (max(outlook.demand.size - day, 0), outlook.candidates.size - rung, 0)

  sold = min(outlook.demand[day][rung], stock)
  best_from(outlook, day + 1, stock - sold, rung).plus(outlook.candidates[rung].units * sold)
}

// What charging `prices`, one for each day, achieves from the morning of `day`.
pub spec fn score_of(outlook: Outlook, prices: [Money], day: Int, stock: Int) -> Score {
  require 0 <= day, prices.size >= outlook.demand.size
  decreases max(outlook.demand.size - day, 0)

  if stock <= 0 { return Score { clears: true, income: 0 } }
  if day >= outlook.demand.size {
    return Score { clears: false, income: outlook.salvage.units * stock }
  }

  sold = min(outlook.demand_at(day, prices[day]), stock)
  score_of(outlook, prices, day + 1, stock - sold).plus(prices[day].units * sold)
}

// There's a candidate price for each day, and none is above the day before's.
pub spec fn is_ladder(outlook: Outlook, prices: [Money]) -> Bool {
  prices.size >= outlook.demand.size
    and every price in prices { outlook.candidates.has(price) }
    and every day in 1..prices.size { prices[day] <= prices[day - 1] }
}

pub proof fn none_beats_best(outlook: Outlook, prices: [Money], day: Int, stock: Int, rung: Int) {
  require is_ladder(outlook, prices), 0 <= day, 0 <= rung < outlook.candidates.size
  require day >= prices.size or prices[day] <= outlook.candidates[rung]
  decreases (max(outlook.demand.size - day, 0), outlook.candidates.size - rung)
  claim not score_of(outlook, prices, day, stock).beats(best_from(outlook, day, stock, rung))

  if stock > 0 and day < outlook.demand.size {
    if prices[day] == outlook.candidates[rung] {
      none_beats_best(outlook, prices, day + 1, stock - min(outlook.demand[day][rung], stock), rung)
    } else {
      none_beats_best(outlook, prices, day, stock, rung + 1)
    }
  }
}

// If the outlook lists no stock after its last day, every ladder has sold out by then.
pub proof fn all_sell_out(outlook: Outlook, prices: [Money], day: Int, stock: Size) {
  require is_ladder(outlook, prices), outlook.stocks[outlook.demand.size].is_empty()
  require 0 <= day <= outlook.demand.size, outlook.stocks[day].has(stock)
  decreases outlook.demand.size - day
  claim score_of(outlook, prices, day, stock).clears

  sold = outlook.demand_at(day, prices[day])
  if sold < stock { all_sell_out(outlook, prices, day + 1, stock - sold) }
}
