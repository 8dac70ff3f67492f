// What it means for one ladder to be better than another. This is all for proofs.
import ./outlook { Outlook }

// What the rest of a ladder achieves. The income is in cents, and includes any salvage.
pub spec data Score { clears: Bool, income: Int }

// Clearing the lot comes first, and then the money.
pub spec fn Score.beats(self, other: Score) -> Bool {
  if @clears == other.clears { @income > other.income } else { @clears }
}

pub spec fn Score.plus(self, takings: Int) -> Score { Score { ..self, income: @income + takings } }

// The best score from the morning of `day`, at `rung` or below. The search works this out.
pub spec fn best_from(outlook: Outlook, day: Int, stock: Int, rung: Int) -> Score {
  require 0 <= day, 0 <= rung < outlook.candidates.size
  decreases (max(outlook.demand.size - day, 0), outlook.candidates.size - rung, 1)

  if stock <= 0 { return Score { clears: true, income: 0 } }
  if day >= outlook.demand.size {
    return Score { clears: false, income: outlook.salvage.units * stock }
  }

  here = best_at(outlook, day, stock, rung)
  if rung + 1 == outlook.candidates.size { return here }
  lower = best_from(outlook, day, stock, rung + 1)
  if lower.beats(here) { lower } else { here }
}

// The same, if `day` has to sell at exactly `rung`.
pub spec fn best_at(outlook: Outlook, day: Int, stock: Int, rung: Int) -> Score {
  require 0 <= day < outlook.demand.size, 0 <= rung < outlook.candidates.size
  decreases (max(outlook.demand.size - day, 0), outlook.candidates.size - rung, 0)

  sold = min(outlook.demand[day][rung], stock)
  best_from(outlook, day + 1, stock - sold, rung).plus(outlook.candidates[rung].units * sold)
}
