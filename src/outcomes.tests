fn row_of(kept: [u32]) -> List<Outcome> {
  List.filled_by(kept.size, rung => Outcome {
    kept: kept[rung],
    income: Money.units(199 * rung),
    sold_out: 1,
  })
}

test "a row is read back as it was put, and its counts are only stored if a promise is broken" {
  var outcomes = Outcomes(lot_count: 2)
  outcomes.put(5, row_of([2, 2]))
  outcomes.put(7, row_of([1, 2]))
  expect [outcomes.get(5, 0), outcomes.get(5, 1)] == row_of([2, 2])
  expect [outcomes.get(7, 0), outcomes.get(7, 1)] == row_of([1, 2])
  expect outcomes.kept_in_broken_rows.keys() == [7]
}
