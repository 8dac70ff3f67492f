// Loads the demand model and asks it for forecasts.
import system
import ./demand { Model, Sale }
import ./prices { Money }

pub type ModelFailure = no_history | raised(Text) | no_answer

ModelFailure is Shown {
  fn text(self) -> LogLine {
    match self {
      :no_history => "its item has no sales history"
      :raised(message) => "the demand model failed: {system.unquoted_line(message)}"
      :no_answer => "the demand model gave no usable answer"
    }
  }
}

pub fn load(history: [Sale]) -> Model {
  match Model.load(history) {
    :ok(model) => model
    :failed(e) => fail ModelFailure.raised(e.message)
    :timed_out | :canceled | :malformed => fail ModelFailure.no_answer
  }
}

// Returns the units that would sell in a day at each of the `candidates`.
pub fn ask(
  model: Model,
  item: Str,
  candidates: [Money],
  days_left: Size,
  remaining: Size,
) -> List<Size> {
  match model.forecast(item, candidates, days_left, remaining) {
    :ok(some(forecasts)) => forecasts.map(units => Size(units))
    :ok(none) => fail ModelFailure.no_history
    :failed(e) => fail ModelFailure.raised(e.message)
    :timed_out | :canceled | :malformed => fail ModelFailure.no_answer
  }
}
