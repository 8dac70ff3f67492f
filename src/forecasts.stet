// Loads the demand model and asks it for forecasts, and carries on if its process crashes.
import reopen
import runtime
import system
import tasks
import ./demand { Model, Sale }
import ./prices { Money }

// Crashes are occasional, so a forecast that crashes this many times in a row would never succeed.
const max_attempts = 3

pub type ModelFailure =
  | no_history
  | raised(Text)
  | no_answer
  | impossible_forecast
  | keeps_crashing
  | stopped(tasks.StopReason)

ModelFailure is Shown {
  fn text(self) -> LogLine {
    match self {
      :no_history => "its item has no sales history"
      :raised(message) => "the demand model failed: {system.unquoted_line(message)}"
      :no_answer => "the demand model gave no usable answer"
      :impossible_forecast => "the demand model gave an impossible forecast"
      :keeps_crashing => "the demand model crashed {max_attempts} times in a row"
      :stopped(reason) => "its forecast was stopped: {reason}"
    }
  }
}

// Only main's own task may call this.
pub fn load(history: [Sale]) -> Model {
  reopen.after_crash(() => match Model.load(history) {
    :ok(model) => model
    :failed(e) => fail ModelFailure.raised(e.message)
    :timed_out | :canceled | :malformed => fail ModelFailure.no_answer
  })
}

// Returns the units that would sell in a day at each of the `candidates`.
pub fn ask(
  model: Model,
  item: Str,
  candidates: [Money],
  days_left: Size,
  remaining: Size,
) -> List<Size> {
  for _ in 0..max_attempts {
    // A crash and a broken guarded claim are both panics. Only the crash is worth another attempt,
    // which loads the model again from the same history.
    answer = tasks.isolated(
      () => model.forecast(item, candidates, days_left, remaining)
    ) catch stop {
      if stop.reason != :panic { fail ModelFailure.stopped(stop.reason) }
      if runtime.last_stop()?.kind == "Ensures" { fail ModelFailure.impossible_forecast }
      continue
    }

    return match answer {
      :ok(some(forecasts)) => forecasts.map(units => Size(units))
      :ok(none) => fail ModelFailure.no_history
      :failed(e) => fail ModelFailure.raised(e.message)
      :timed_out | :canceled | :malformed => fail ModelFailure.no_answer
    }
  }

  fail ModelFailure.keeps_crashing
}
