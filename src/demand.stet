// The demand model, which lives in a Python process. demand.py answers the port.
import csv
import glue
import ./lots { Name }
import ./prices { Money }
import ./sheet

pub type Price = Money where it > 0, "must be above zero"

// One day's sales of an item in the past, when it was `days_left` days from its sell-by date.
pub data Sale { item: Name, price: Price, days_left: Size, sold: Size }

Sale is csv.Csv

// The units that would sell in a day at each price, or why the history can't tell.
pub type Forecast = units(List<Int>) | no_history | never_sold

pub foreign type Model

// The first forecast after a crash has to load the model again, and that takes as long as the
// history makes it, so there's no time limit that would suit every store.
pub port Demand {
  Model.load(history: [Sale]) within forever -> ok(Model) | failed(glue.LibraryError)

  Model.forecast(
    self,
    item: Str,
    candidates: [Money],
    days_left: Size,
    remaining: Size,
  ) readonly within forever -> ok(Forecast) | failed(glue.LibraryError)
    guarded claim if result is :ok(:units(forecasts)) {
      forecasts.size == candidates.size and forecasts.all(units => 0 <= units <= remaining)
    }
}

pub fn parse_history(text: Str) -> List<Sale> { sheet.decode<Sale>(text) }
