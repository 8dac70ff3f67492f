// Lemmas for the claims in ladder.stet.
part of ladder

// What the first days sell, and what they leave, make up the whole lot.
proof fn adds_up(quantity: Int, steps: [Step], count: Int) {
  require accounts_for(quantity, steps), 0 < count <= steps.size
  claim steps[..count].sum(step => step.sold) + steps[count - 1].left == quantity

  if count > 1 { adds_up(quantity, steps, count - 1) }
}

proof fn takings_fit(steps: [Step], top: Money) {
  require every step in steps { 0 <= step.price <= top }
  claim 0
    <= steps.sum(step => step.price.units * step.sold)
    <= top.units * steps.sum(step => step.sold)
}

// Prices that keep the lot's rules are a ladder of the outlook's candidates.
proof fn is_unbeaten(outlook: Outlook, lot: Lot, endings: [Ending]) {
  require every price: Money {
    outlook.candidates.has(price) == is_allowed(price, lot, endings)
  }

  claim every others: List<Money> {
    if keeps_rules(others, lot, endings) and others.size >= outlook.demand.size {
      not score_of(outlook, others, 0, outlook.quantity)
        .beats(best_from(outlook, 0, outlook.quantity, 0))
    }
  } by {
    scores.none_beats_best(outlook, others, 0, outlook.quantity, 0)
  }

  claim every others: List<Money> {
    if keeps_rules(others, lot, endings)
        and others.size >= outlook.demand.size
        and outlook.stocks[outlook.demand.size].is_empty() {
      score_of(outlook, others, 0, outlook.quantity).clears
    }
  } by {
    scores.all_sell_out(outlook, others, 0, outlook.quantity)
  }
}
