// markdown LOTS --history FILE --endings 99,49,29 [--today DATE] [--shared-shelf]
//   [--last-day-off PERCENT]
//
// Prints a daily ladder of prices for each lot.
import cli
import io
import system
import time
import zone
import ./demand { Sale }
import ./department { print_ladders }
import ./exits { Fatal, could_not_start }
import ./forecasts
import ./lots
import ./mistyped
import ./options { Options }
import ./output { warn_of_mistyped_price }
import ./terms { Terms }

fn read_input<T: Owned, E: Shown>(file: cli.File, parse: fn(Str) -> T fails E) -> T {
  text = io.read_text(file.path()) catch e {
    fail Fatal { exit_code: could_not_start, message: "{e}" }
  }

  parse(text) catch e {
    fail Fatal { exit_code: could_not_start, message: "{file}: {e}" }
  }
}

fn local_date() -> time.Date {
  here = zone.local(system.time_zone()) catch e {
    fail Fatal { exit_code: could_not_start, message: "can't tell the date, so pass --today: {e}" }
  }

  here.to_local(Clock.now()).date
}

// Returns the rows that the model may learn from.
fn leave_out_mistyped(take history: List<Sale>) -> List<Sale> {
  claim result == (old history).filter(sale => not mistyped.is_mistyped(sale, old history))

  // No row goes missing in silence, and there are no more warnings than missing rows.
  claim every sale in old history { result.has(sale) or warn_of_mistyped_price(sale) called }
  claim result.size + warn_of_mistyped_price.calls.size == (old history).size

  mistyped.Sifted { kept, left_out } = mistyped.sift(history)
  for at, sale in left_out {
    invariant every done in left_out[..at] { warn_of_mistyped_price(done) called }

    warn_of_mistyped_price(sale)
  }

  kept
}

fn run(options: Options) -> u8 {
  // All the lots that were read are planned, with the options that were given.
  claim before print_ladders(department, terms, is_shared) {
    (any lots.parse(_) returned parsed { parsed == department })
      and terms.endings == options.endings.cents
      and terms.last_day_off == options.last_day_off
      and is_shared == options.shared_shelf
      and if options.today is some(given) {
        terms.today == given
      } else {
        local_date returned terms.today
      }
  }

  claim if succeeds { print_ladders returned result }

  // The history that's held for the model is all that was read, less the mistyped rows.
  claim before forecasts.Cache.new(kept) {
    any demand.parse_history(_) returned parsed { leave_out_mistyped(parsed) returned kept }
  }

  today = options.today else local_date()
  terms = Terms { endings: options.endings.cents, today, last_day_off: options.last_day_off }
  department = read_input(options.lots, text => lots.parse(text))
  history = read_input(options.history, text => demand.parse_history(text))
  with forecasts.Loaded = forecasts.Cache(leave_out_mistyped(history)) {
    forecasts.load() catch e { fail Fatal { exit_code: could_not_start, message: "{e}" } }
    print_ladders(department, terms, options.shared_shelf)
  }
}

fn main() -> u8 {
  options = cli.read<Options>("markdown") catch e { return cli.report(e) }
  run(options) catch e { io.report(e.exit_code, "markdown: {e.message}") }
}
