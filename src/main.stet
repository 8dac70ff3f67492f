// markdown LOTS --history FILE --endings 99,49,29 [--today DATE]
//
// Prints a daily ladder of prices for each lot.
import cli
import io
import system
import tasks
import time
import zone
import ./demand
import ./forecasts
import ./ladder { Ladder }
import ./lots { Lot }
import ./outlook
import ./plan { Plan }
import ./prices { Ending, Endings }
import ./queue { Queue }
import ./report

// Steps down produce prices as their sell-by dates approach.
data Options {
  lots: cli.File,     // CSV with lot, item, quantity, cost, salvage, price and sell_by
  history: cli.File,  // past daily sales, as CSV with item, price, days_left and sold
  endings: Endings,   // the cents that a price may end in, such as 99,49,29
  today: time.Date?,  // the ladders' first day, if it isn't today
}

Options is cli.Cli {
  lots as "LOTS", history as "--history FILE", endings as "--endings LIST", today as "--today DATE"
}

const some_lots_skipped: u8 = 1
const could_not_start: u8 = 2
const output_lost: u8 = 3

// That's several times what 100,000 units take over 30 days, at 30 prices.
const max_bytes_per_lot = 1 << 30

type Stopped { reason: tasks.StopReason }

Stopped is Shown {
  fn text(self) -> LogLine {
    if @reason == :memory {
      "it's too large to plan, so check its price, quantity and date"
    } else {
      "its planning was stopped: {@reason}"
    }
  }
}

// A failure that ends the whole run.
type Fatal { exit_code: u8, message: LogLine }

fn read_input<T: Owned, E: Shown>(file: cli.File, parse: fn(Str) -> T fails E) -> T {
  text = io.read_text(file.path()) catch e {
    fail Fatal { exit_code: could_not_start, message: "{e}" }
  }

  parse(text) catch e {
    fail Fatal { exit_code: could_not_start, message: "{file}: {e}" }
  }
}

fn local_date() -> time.Date {
  here = zone.local(system.time_zone()) catch e {
    fail Fatal { exit_code: could_not_start, message: "can't tell the date, so pass --today: {e}" }
  }

  here.to_local(Clock.now()).date
}

fn print(text: Str) {
  io.write_stdout(text) catch e {
    fail Fatal { exit_code: output_lost, message: "output was lost: {e}" }
  }
}

fn plan_with_model(item: Str, queue: Queue) -> Plan {
  proved require queue.is_countable()
  proved require every lot in queue.lots { lot.item == item and lot.is_countable() }

  // The planner is never given a forecast that isn't Python's answer for these lots' item.
  claim not any outlook.call_forecast(candidates, days_left, remaining, _) returned units {
    not forecasts.model_said(item, candidates, days_left, remaining, units)
  }

  Plan.find(queue, (candidates, days_left, remaining) => {
    claim if succeeds {
      forecasts.model_said(item, candidates, days_left, remaining, result)
    }

    forecasts.ask(item, candidates, days_left, remaining)
  })
}

// A mistyped price, quantity or date can make a search of any size, which mustn't end the run.
fn plan_lot(lot: Lot, endings: [Ending], today: time.Date, max_bytes: Int) -> Ladder {
  proved require lot.is_countable()
  claim if succeeds { result.lot == lot and result.endings == endings }
  claim if succeeds { time.days_between(today, result.steps[0].date) == 0 }

  // Unless its planning was stopped, a lot is only refused by the planner.
  claim if fails and not (fails Stopped) {
    queue.refusal(lot, endings, today) is not none or Plan.find failed _
  }

  (alone, refused) = Queue.form([lot], endings, today)
  if refused.get(lot) is some(reason) { fail reason }
  tasks.isolated(limits: tasks.Limits { memory: max_bytes }, count_nested: false, () => {
    plan_with_model(lot.item, alone).ladders[0]
  }) catch tasks.StopReport(stop) {
    fail Stopped { reason: stop.reason }
  }
}

fn print_ladder(ladder: Ladder) {
  claim if succeeds {
    any io.write_stdout(text) returned _ { text == report.rows(ladder).bytes }
  }

  print(report.rows(ladder))
}

fn report_skipped(lot: Lot, reason: LogLine) -> u8 {
  claim io.report called

  io.report(some_lots_skipped, "markdown: lot {lot.id} has no ladder: {reason}")
}

// The lot's ladder was printed, or it was reported as having none.
spec fn was_answered(lot: Lot) -> Bool {
  (any print_ladder(ladder) returned _ { ladder.lot == lot })
    or (any report_skipped(skipped, _) returned _ { skipped == lot })
}

fn print_ladders(department: [Lot], endings: [Ending], today: time.Date) -> u8 {
  proved require every lot in department { lot.is_countable() }

  // No lot is passed over in silence or answered twice, and the exit code says if any was skipped.
  claim if succeeds {
    every lot in department { was_answered(lot) }
  }

  claim if succeeds {
    print_ladder.calls.size + report_skipped.calls.size == department.size
  }

  claim if succeeds {
    result == if report_skipped called { some_lots_skipped } else { 0 }
  }

  // What's printed keeps this store's endings, and starts today.
  claim before print_ladder(ladder) {
    ladder.endings == endings and time.days_between(today, ladder.steps[0].date) == 0
  }

  // A lot is only skipped if its planning failed, and only lost output ends the run early.
  claim before report_skipped(skipped, _) { plan_lot(skipped, endings, today) failed _ }
  claim if fails { print failed _ }

  print(report.header)
  var exit_code: u8 = 0
  for at, lot in department {
    invariant every done in department[..at] { was_answered(done) }

    planned = plan_lot(lot, endings, today, max_bytes_per_lot) catch e {
      exit_code = report_skipped(lot, "{e}")
      continue
    }

    print_ladder(planned)
  }

  exit_code
}

fn run(options: Options) -> u8 {
  // All the lots that were read are planned, with the options that were given.
  claim before print_ladders(department, endings, today) {
    (any lots.parse(_) returned parsed { parsed == department })
      and endings == options.endings.cents
      and if options.today is some(given) { today == given } else { local_date returned today }
  }

  claim if succeeds { print_ladders returned result }

  today = options.today else local_date()
  department = read_input(options.lots, text => lots.parse(text))
  history = read_input(options.history, text => demand.parse_history(text))
  with forecasts.Loaded = forecasts.Cache(history) {
    forecasts.load() catch e { fail Fatal { exit_code: could_not_start, message: "{e}" } }
    print_ladders(department, options.endings.cents, today)
  }
}

fn main() -> u8 {
  options = cli.read<Options>("markdown") catch e { return cli.report(e) }
  run(options) catch e { io.report(e.exit_code, "markdown: {e.message}") }
}
