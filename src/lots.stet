// Reads the department's lots from CSV.
import csv
import time
import ./prices { Money }
import ./sheet

pub type Name = Text where not it.is_blank(), "can't be blank"
pub type Amount = Money where it >= 0, "can't be negative"

// The cost, the salvage value and the current price are each for one unit.
pub data Lot {
  id: Name,
  item: Name,
  quantity: Size,
  cost: Amount,
  salvage: Amount,
  price: Amount,
  sell_by: time.Date,
}

Lot is csv.Csv { id as "lot" }

pub type InvalidLot = repeated(Text) | too_valuable(Text)

InvalidLot is Shown {
  fn text(self) -> LogLine {
    match self {
      :repeated(id) => "lot {id} is listed twice"
      :too_valuable(id) => "lot {id} is worth more than can be counted"
    }
  }
}

// No total that's worked out for a lot is larger than this product, so none of them can overflow.
pub fn Lot.is_countable(self) -> Bool {
  claim result
    == [@cost, @salvage, @price].all(amount => amount.units * @quantity <= Int.max_value())

  max(@cost, max(@salvage, @price)).units.checked_mul(@quantity) is not none
}

pub fn parse(text: Str) -> List<Lot> {
  claim if succeeds {
    every lot in result { lot.is_countable() }
  }

  lots = sheet.decode<Lot>(text)
  var ids = Set<Text>()
  for lot in lots {
    if ids.has(lot.id) { fail InvalidLot.repeated(lot.id) }
    if not lot.is_countable() { fail InvalidLot.too_valuable(lot.id) }
    ids.add(lot.id)
  }

  lots
}
