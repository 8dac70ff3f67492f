// Loads the demand model and asks it for forecasts, and carries on if its process crashes.
import runtime
import system
import tasks
import ./demand { Demand, Model, Sale }
import ./prices { Money }

// Crashes are occasional, so a call that crashes this many times in a row would never succeed.
const max_attempts = 3

// Having a limit of its own, however generous, keeps a load from counting toward a queue's memory.
const own_memory = tasks.Limits { memory: 64 << 30 }

pub type ModelFailure =
  | no_history
  | never_sold
  | raised(Text)
  | no_answer
  | impossible_forecast
  | keeps_crashing
  | stopped(tasks.StopReason)

ModelFailure is Shown {
  fn text(self) -> LogLine {
    match self {
      :no_history => "its item has no sales history"
      :never_sold => "its item has never sold"
      :raised(message) => "the demand model failed: {system.unquoted_line(message)}"
      :no_answer => "the demand model gave no usable answer"
      :impossible_forecast => "the demand model gave an impossible forecast"
      :keeps_crashing => "the demand model crashed {max_attempts} times in a row"
      :stopped(reason) => "its forecast was stopped: {reason}"
    }
  }
}

// Holds the model between calls, and the history that it's loaded from.
//
// `reopen.after_crash` would do less: it has to make the first load in main's own task, where a
// crash ends the run. Here every load is isolated, and this port is how its handle gets out.
pub shared port Loaded = Cache { history, take_model, put_model }

pub type Cache { sales: Frozen<List<Sale>>, model: Model? = none }

pub fn Cache.new(take history: List<Sale>) -> Cache { Cache { sales: Frozen.of(history) } }

fn Cache.history(self) -> Frozen<List<Sale>> { @sales }
fn Cache.take_model(edit self) -> Model? { @model.take() }
fn Cache.put_model(edit self, take model: Model) { @model = model }

fn load_model() -> Model {
  match Model.load(Loaded.history()) {
    :ok(model) => model
    :failed(e) => fail ModelFailure.raised(e.message)
    :timed_out | :canceled | :malformed => fail ModelFailure.no_answer
  }
}

// A call that panics never puts the model back, so the next one loads it again.
fn with_model<R: Copy + Owned>(call: concurrent fn(Model) -> R) -> R {
  for _ in 0..max_attempts {
    return tasks.isolated(limits: own_memory, () => {
      model = Loaded.take_model() else load_model()
      answer = call(model)
      Loaded.put_model(model)
      answer
    }) catch tasks.StopReport(stop) {
      // A crash and a broken guarded claim are both panics. Only the crash is worth another
      // attempt.
      if stop.reason != :panic { fail ModelFailure.stopped(stop.reason) }
      if runtime.last_stop()?.kind == "Ensures" { fail ModelFailure.impossible_forecast }
      continue
    }
  }

  fail ModelFailure.keeps_crashing
}

// Loads the model now, so that one which can't be loaded isn't tried again for every lot.
pub fn load() {
  with_model(_ => {})
}

// Returns the units that would sell in a day at each of the `candidates`.
pub fn ask(item: Str, candidates: [Money], days_left: Size, remaining: Size) -> List<Size> {
  require candidates.size <= prices.max_candidates
  claim if succeeds { result.size == candidates.size }
  claim if succeeds { model_said(item, candidates, days_left, remaining, result) }

  // An item is only said to have no history, or never to have sold, if Python said so.
  claim if fails ModelFailure.no_history { Demand.forecast(item: item) returned :ok(:no_history) }
  claim if fails ModelFailure.never_sold { Demand.forecast(item: item) returned :ok(:never_sold) }

  match with_model(model => model.forecast(item, candidates, days_left, remaining)) {
    :ok(:units(forecasts)) => forecasts.map(units => Size(units))
    :ok(:no_history) => fail ModelFailure.no_history
    :ok(:never_sold) => fail ModelFailure.never_sold
    :failed(e) => fail ModelFailure.raised(e.message)
    :timed_out | :canceled | :malformed => fail ModelFailure.no_answer
  }
}

// Python was asked just this question, and gave just this answer.
pub spec fn model_said(
  item: Str,
  candidates: [Money],
  days_left: Size,
  remaining: Size,
  units: [Size],
) -> Bool {
  any Demand.forecast(_, name, asked, day, most) returned :ok(:units(answer)) {
    name == item
      and asked == candidates
      and day == days_left
      and most == remaining
      and answer.size == units.size
      and every i in 0..units.size { answer[i] == units[i] }
  }
}
