import glue
import sim

with Loaded = Cache([Sale { item: "kale", price: 2.00, days_left: 3, sold: 10 }])

fn ask_about_kale() -> List<Size> { ask("kale", [2.00, 1.00], days_left: 0, remaining: 15) }

test "the real model answers" { expect ask_about_kale() == [10, 15] }

test "the model is loaded once, however often it's asked" {
  load()
  expect ask_about_kale() == ask_about_kale()
  expect ask("figs", [2.00], 0, 15) fails ModelFailure.no_history
  expect ask_about_kale() == [10, 15]
  expect Demand.load.calls.size == 1
}

test "forecasts that overlap each get their own answer" {
  expect tasks.map_index(3, extra => ask("kale", [1.00], 0, Size(11 + extra))) == [[11], [12], [13]]
}

test "a forecast may be nothing, or all that remains" {
  Demand.forecast.answer_next(:ok(:units([0, 15])))
  expect ask_about_kale() == [0, 15]
}

test "a forecast that's negative, too large or missing is refused" {
  sim.allow_panics(1)
  wrong: List<Int> = each([-1, 15], [10, 16], [10], [10, 15, 15])
  Demand.forecast.answer_next(:ok(:units(wrong)))
  expect ask_about_kale() fails ModelFailure.impossible_forecast
}

test "an exception in the model is reported" {
  Demand.forecast.answer_next(:failed(glue.LibraryError { message: "ValueError" }))
  expect ask_about_kale() fails ModelFailure.raised("ValueError")
}

test "an answer of the wrong type is reported" {
  Demand.forecast.answer_next(:malformed)
  expect ask_about_kale() fails ModelFailure.no_answer
}

test "an exception while the model loads is reported, and isn't tried again" {
  Demand.load.answer_next(:failed(glue.LibraryError { message: "MemoryError" }))
  expect load() fails ModelFailure.raised("MemoryError")
}

// To its caller, a crash is a panic. test/crashes.py crashes the real process.
// These operations can't count their calls, so each one takes a second and this counts time.
type Crashes { until: Moment }

fn Crashes.new(count: Int) -> Crashes { Crashes { until: Clock.now() + 1s * count + 500ms } }

fn Crashes.strike(self) {
  _ = tasks.sleep(1s)
  if Clock.now() < @until { panic("crashed") }
}

type FlakyForecast { crashes: Crashes }

FlakyForecast is Demand {
  forward load

  fn forecast(
    self,
    model: Model,
    item: Str,
    candidates: [Money],
    days_left: Size,
    remaining: Size,
  ) -> Demand.forecast {
    @crashes.strike()
    model.forecast(item, candidates, days_left, remaining)
  }
}

type FlakyLoad { crashes: Crashes }

FlakyLoad is Demand {
  forward forecast

  fn load(self, history: [Sale]) -> Demand.load {
    @crashes.strike()
    Model.load(history)
  }
}

test "a forecast survives two crashes in a row, and is given up after three" {
  sim.allow_panics(5)
  with Demand = FlakyForecast { crashes: Crashes(2) } { expect ask_about_kale() == [10, 15] }
  with Demand = FlakyForecast { crashes: Crashes(3) } {
    expect ask_about_kale() fails ModelFailure.keeps_crashing
  }

  // The next lot isn't affected.
  expect ask_about_kale() == [10, 15]
}

test "the first load survives two crashes in a row, and is given up after three" {
  sim.allow_panics(5)
  with Demand = FlakyLoad { crashes: Crashes(3) } {
    expect load() fails ModelFailure.keeps_crashing
  }

  with Demand = FlakyLoad { crashes: Crashes(2) } { expect load() succeeds }
  expect ask_about_kale() == [10, 15]
}
