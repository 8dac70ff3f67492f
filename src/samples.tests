// The dates, endings and lots that the modules' tests share.
import time
import ./lots { Amount, Lot }
import ./prices { Ending }

pub const usual_endings: List<Ending> = [99, 49, 29]

pub fn january(day: Int) -> time.Date { time.Date.of(2027, 1, day) else panic("that's a date") }

// With the usual endings, these defaults let it be priced at 1.99, 1.49, 1.29 or 0.99.
pub fn kale_lot(
  id: Str = "K1",
  quantity: Size = 5,
  salvage: Amount = 0.50,
  price: Amount = 2.00,
  sell_by: time.Date = january(1),
) -> Lot {
  Lot { id, item: "kale", quantity, cost: 1.00, salvage, price, sell_by }
}
