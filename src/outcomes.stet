// What the search knows of one day of one lot. This takes much of its memory.
must only panic explicitly

import ./prices { Money }
import ./scores { Score }

// What the rest of a plan achieves. Outcomes compare by their fields in order: how many lots keep
// the promise, then the money, which includes salvage for any units that are left, and then how
// many lots sell out.
pub data Outcome { kept: u32, income: Money, sold_out: u32 }

pub Outcome is Ordered

pub spec fn Outcome.score(self) -> Score {
  Score { kept: @kept, income: @income.units, sold_out: @sold_out }
}

data Gain { income: Money, sold_out: u32 }

// For each stock that a lot could begin a day with, a row of the best outcome from each rung.
//
// Nearly always, all `lot_count` lots keep the promise. So a row's counts are only stored if some
// outcome in it breaks the promise, and a search with no promise spends no memory on them.
pub type Outcomes {
  lot_count: u32,
  gains: Map<Size, List<Gain>> = Map(),
  kept_in_broken_rows: Map<Size, List<u32>> = Map(),
  pub readonly rows: ProofOnly<SpecMap<Size, List<Outcome>>> =
    proof_only(SpecMap<Size, List<Outcome>>()),
}
  claim every stock: Size {
    if @rows.get(stock) is some(row) {
      @gains.get(stock) is some(gains)
        and gains.size == row.size
        and (every rung, gain in gains {
          gain.income == row[rung].income and gain.sold_out == row[rung].sold_out
        })
        and if @kept_in_broken_rows.get(stock) is some(counts) {
          counts.size == row.size and every rung, count in counts { count == row[rung].kept }
        } else {
          every outcome in row { outcome.kept == @lot_count }
        }
    }
  }

// `lot_count` counts this lot and those behind it.
pub fn Outcomes.new(lot_count: u32) -> Outcomes { Outcomes { lot_count } }

pub fn Outcomes.put(edit self, stock: Size, row: List<Outcome>) {
  claim @rows == (old @rows).with_entry(stock, row)

  @gains[stock] = row.map(outcome => Gain { income: outcome.income, sold_out: outcome.sold_out })
  if row.all(outcome => outcome.kept == @lot_count) {
    _ = @kept_in_broken_rows.swap_remove(stock)
  } else {
    @kept_in_broken_rows[stock] = row.map(outcome => outcome.kept)
  }

  @rows = proof_only(@rows.with_entry(stock, row))
}

pub fn Outcomes.get(self, stock: Size, rung: Size) -> Outcome {
  proved require @rows.get(stock) is some(row) and rung < row.size
  claim never panics
  claim @rows.get(stock) is some(row) and result == row[rung]

  gain = (@gains.get(stock) else panic("every stock that's asked for was solved"))[rung]
  kept = if @kept_in_broken_rows.get(stock) is some(counts) { counts[rung] } else { @lot_count }
  Outcome { kept, income: gain.income, sold_out: gain.sold_out }
}
