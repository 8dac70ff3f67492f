import glue
import sim
import ./demand { Demand }

fn ask_about_kale() -> List<Size> {
  model = load([Sale { item: "kale", price: 2.00, days_left: 3, sold: 10 }])
  ask(model, "kale", [2.00, 1.00], days_left: 0, remaining: 15)
}

test "the real model answers" { expect ask_about_kale() == [10, 15] }

test "a forecast may be nothing, or all that remains" {
  Demand.forecast.answer_next(:ok([0, 15]))
  expect ask_about_kale() == [0, 15]
}

test "a forecast that's negative, too large or missing is refused" {
  sim.allow_panics(1)
  wrong: List<Int> = each([-1, 15], [10, 16], [10], [10, 15, 15])
  Demand.forecast.answer_next(:ok(wrong))
  expect ask_about_kale() fails ModelFailure.impossible_forecast
}

test "an exception in the model is reported" {
  Demand.forecast.answer_next(:failed(glue.LibraryError { message: "ValueError" }))
  expect ask_about_kale() fails ModelFailure.raised("ValueError")
}

test "an answer of the wrong type is reported" {
  Demand.forecast.answer_next(:malformed)
  expect ask_about_kale() fails ModelFailure.no_answer
}

// To its caller, a crash is a panic. test/crashes.py crashes the real process.
// A readonly operation can't count its calls, so each one takes a second and this counts time.
type Flaky { recovers_after: Moment }

fn Flaky.new(crashes: Int) -> Flaky { Flaky { recovers_after: Clock.now() + 1s * crashes + 500ms } }

Flaky is Demand {
  fn load(self, _history: [Sale]) -> Demand.load { panic("the test loads the real model") }

  fn forecast(
    self,
    _model: Model,
    _item: Str,
    _candidates: [Money],
    _days_left: Size,
    _remaining: Size,
  ) -> Demand.forecast {
    _ = tasks.sleep(1s)
    if Clock.now() < @recovers_after { panic("crashed") }
    :ok([7])
  }
}

test "a forecast survives two crashes in a row, and is given up after three" {
  sim.allow_panics(5)
  model = load([])
  with Demand = Flaky(crashes: 2) { expect ask(model, "kale", [2.00], 0, 15) == [7] }
  with Demand = Flaky(crashes: 3) {
    expect ask(model, "kale", [2.00], 0, 15) fails ModelFailure.keeps_crashing
  }
}
