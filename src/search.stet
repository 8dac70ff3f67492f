// Works out on which days a lot's price should fall.
//
// A *rung* is a position in the list of candidate prices, which has the highest first. The best
// that the rest of a ladder can do depends only on the day, the stock that morning and the rung, so
// the search lists the stocks that each day could begin with, and then solves the days from last to
// first.
import ./prices { Money }

// What the rest of a ladder achieves. Outcomes compare by their fields in order, so clearing the
// lot comes before the money, which includes salvage for any units that are left.
type Outcome { clears: Bool, income: Money }

Outcome is Ordered

type Day {
  // The units that would sell at each rung, if the stock lasted.
  demand: List<Size>,
  // Every stock that the day could begin with, apart from none.
  stocks: Set<Size>,
  // For each of those stocks, whether it's best to stay on each rung rather than go lower.
  stays: Map<Size, List<Bool>> = Map(),
}

pub type Strategy { days: List<Day> }

// `forecast(day, remaining)` gives the units that would sell at each of the `candidates` on that
// day, counted from 0, where `remaining` is the most units that any ladder could have left by then.
pub fn Strategy.find<E>(
  quantity: Size,
  candidates: [Money],
  salvage: Money,
  day_count: Int,
  forecast: fn(Int, Size) -> List<Size> fails E,
) -> Strategy {
  var days = List<Day>(), stocks = Set.of([quantity])
  while days.size < day_count and stocks.keys().max() is some(most) {
    day = Day { demand: forecast(days.size, most), stocks }
    stocks = day.stocks_left()
    days.push(day)
  }

  // What outlasts the last day goes for salvage, whatever its price was.
  var outcomes = Map<Size, List<Outcome>>()
  for stock in stocks {
    outcomes[stock] =
      List.filled(candidates.size, Outcome { clears: false, income: salvage * stock })
  }

  for index in reverse 0..days.size { outcomes = days[index].solve(candidates, outcomes) }
  Strategy { days }
}

fn Day.sales(self, rung: Size, stock: Size) -> Size { min(@demand[rung], stock) }

fn Day.stocks_left(self) -> Set<Size> {
  var left = Set<Size>()
  for units in Set.of(@demand) {
    for stock in @stocks {
      if units < stock { left.add(stock - units) }
    }
  }

  left
}

// Fills in `stays`. The result, like `tomorrow`, has the best outcome from each stock and rung.
fn Day.solve(
  edit self,
  candidates: [Money],
  tomorrow: Map<Size, List<Outcome>>,
) -> Map<Size, List<Outcome>> {
  var today = Map<Size, List<Outcome>>()
  for stock in @stocks {
    var best = List.filled_by(candidates.size, rung => {
      sold = @sales(rung, stock)
      takings = candidates[rung] * sold
      if sold == stock { return Outcome { clears: true, income: takings } }
      rest = (tomorrow.get(stock - sold) else panic("every stock that's left was listed"))[rung]
      Outcome { ..rest, income: takings + rest.income }
    })

    // A tie stays on the higher price, so that nothing is marked down sooner than it has to be.
    var stays = List.filled(candidates.size, true)
    for lower in reverse 1..candidates.size {
      if best[lower] > best[lower - 1] {
        best[lower - 1] = best[lower]
        stays[lower - 1] = false
      }
    }

    @stays[stock] = stays
    today[stock] = best
  }

  today
}

// Returns the rung to sell at on `day`, and the units that sell there. `stock` and `previous` have
// to be where this strategy's earlier days led.
pub fn Strategy.choose(self, day: Size, stock: Size, previous: Size) -> (Size, Size) {
  claim result.0 >= previous and result.1 <= stock

  stays = @days[day].stays.get(stock) else panic("every stock that's left was solved")
  var rung = previous
  while not stays[rung] { rung += 1 }
  (rung, @days[day].sales(rung, stock))
}
