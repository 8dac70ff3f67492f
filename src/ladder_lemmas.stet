// Lemmas for the claims in ladder.stet.
part of ladder

// What the first days sell, and what they leave, make up the whole lot.
proof fn adds_up(quantity: Int, steps: [Step], count: Int) {
  require accounts_for(quantity, steps), 0 < count <= steps.size
  claim steps[..count].sum(step => step.sold) + steps[count - 1].left == quantity

  if count > 1 { adds_up(quantity, steps, count - 1) }
}

proof fn takings_fit(steps: [Step], top: Money) {
  require every step in steps { 0 <= step.price <= top }
  claim 0
    <= steps.sum(step => step.price.units * step.sold)
    <= top.units * steps.sum(step => step.sold)
}
