import sim
import ./demand { Sale }
import ./lots { Lot }
import ./samples { january, kale_lot }
import ./terms { Terms }

const small_lot = kale_lot(quantity: 15, price: 9.99, sell_by: january(9))

fn kale_history(days: Size) -> List<Sale> {
  List.filled(days, Sale { item: "kale", price: 9.99, days_left: 2, sold: 10 })
}

fn plan_in_a_megabyte(shelf: [Lot]) -> Plan {
  (queue, _) = Queue.form(shelf, Terms { endings: [99, 49], today: january(7) })
  plan_queue("kale", queue, max_bytes: 1 << 20)
}

test "a lot that outgrows its memory is given up, and the next one is planned" {
  sim.allow_panics(1)

  sell_by = january(7).plus_days(300) else panic("that's a date")
  large_lot = kale_lot(quantity: 5000, price: 9.99, sell_by: sell_by)
  with forecasts.Loaded = forecasts.Cache(kale_history(1)) {
    expect plan_in_a_megabyte([large_lot]) fails Stopped { reason: :memory, lot_count: 1 }
    expect plan_in_a_megabyte([small_lot]).ladders[0].steps.size == 2
  }
}

test "the memory limit is for a queue's lots together" {
  sim.allow_panics(1)

  lot = kale_lot(quantity: 100, price: 9.99, sell_by: january(27))
  shelf = List.filled_by(30, number => Lot { ..lot, id: "K{number}" })
  with forecasts.Loaded = forecasts.Cache(kale_history(1)) {
    expect plan_in_a_megabyte([lot]).ladders.size == 1
    expect plan_in_a_megabyte(shelf) fails Stopped { reason: :memory, lot_count: 30 }
  }
}

// Otherwise a crash, which makes the next forecast load the model, could cost a lot its ladder.
test "loading the model doesn't count toward a queue's memory" {
  with forecasts.Loaded = forecasts.Cache(kale_history(50_000)) {
    expect plan_in_a_megabyte([small_lot]).ladders[0].steps.size == 2
  }
}
