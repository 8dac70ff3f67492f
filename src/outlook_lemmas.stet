// Lemmas for Outlook.gather. Its loop is followed again for main's claim about the forecasts, so
// what it keeps true is wrapped up here, out of that proof's way.
part of outlook

spec fn is_gathered(
  quantity: Size,
  candidates: [Money],
  openings: [Set<Size>],
  demand: [List<Size>],
  stocks: [Set<Size>],
) -> Bool {
  opaque
  stocks.size == demand.size + 1
    and stocks.size <= openings.size
    and (every listed in openings { not listed.has(0) })
    and (every listed in stocks { not listed.has(0) })
    and (every day, listed in stocks {
      every stock in openings[day] { listed.has(stock) }
    })
    and (every stock in stocks[demand.size] {
      stock <= quantity or openings[demand.size].has(stock)
    })
    and (every most: Size {
      if is_at_most(most, openings) { is_at_most(most, stocks) }
    })
    and every day, units in demand {
      units.size == (if stocks[day].is_empty() { 0 } else { candidates.size })
        and leads_to(quantity, stocks[day], units, stocks[day + 1])
    }
}

proof fn one_more_day(
  quantity: Size,
  candidates: [Money],
  openings: [Set<Size>],
  demand: [List<Size>],
  stocks: [Set<Size>],
  units: List<Size>,
  next: Set<Size>,
) {
  spec day = demand.size

  require is_gathered(quantity, candidates, openings, demand, stocks)
  require stocks.size == day + 1, day + 1 < openings.size
  require units.size == if stocks[day].is_empty() { 0 } else { candidates.size }
  require is_next(quantity, stocks[day], units, openings[day + 1], next)

  claim is_gathered(quantity, candidates, openings, demand + [units], stocks + [next])
}

// `next` has the `openings`, and what could be left of the `stocks`, and nothing larger.
spec fn is_next(
  quantity: Size,
  stocks: Set<Size>,
  demand: [Size],
  openings: Set<Size>,
  next: Set<Size>,
) -> Bool {
  opaque
  leads_to(quantity, stocks, demand, next)
    and (every opening in openings { next.has(opening) })
    and every rest in next {
      openings.has(rest) or (0 < rest <= quantity and any stock in stocks { rest <= stock })
    }
}

proof fn all_days(
  quantity: Size,
  candidates: [Money],
  openings: [Set<Size>],
  demand: [List<Size>],
  stocks: [Set<Size>],
) {
  require is_gathered(quantity, candidates, openings, demand, stocks)
  require stocks.size == demand.size + 1 == openings.size
  require every stock in openings[openings.size - 1] { stock <= quantity }
  claim every day, units in demand {
    units.size == if stocks[day].is_empty() { 0 } else { candidates.size }
  }

  claim every listed in stocks { not listed.has(0) }
  claim every stock in stocks[demand.size] { stock <= quantity }
  claim every day, units in demand { leads_to(quantity, stocks[day], units, stocks[day + 1]) }
  claim every day, listed in openings {
    every stock in listed { stocks[day].has(stock) }
  }

  claim every most: Size {
    if is_at_most(most, openings) { is_at_most(most, stocks) }
  }
}
