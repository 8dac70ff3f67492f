// markdown LOTS --history FILE --endings 99,49,29 [--today DATE] [--shared-shelf]
//   [--last-day-off PERCENT]
//
// Prints a daily ladder of prices for each lot.
import cli
import io
import system
import tasks
import time
import zone
import ./demand { Sale }
import ./exits { Fatal, could_not_start, some_lots_skipped }
import ./forecasts
import ./ladder { Ladder }
import ./lots { Lot }
import ./mistyped
import ./output { print, print_ladder, report_skipped, warn_of_mistyped_price }
import ./plan { Plan }
import ./prices { Endings, PercentOff }
import ./queue { Queue }
import ./report
import ./terms { Terms }
import ./planning

// Steps down produce prices as their sell-by dates approach.
data Options {
  lots: cli.File,             // CSV with lot, item, quantity, cost, salvage, price and sell_by
  history: cli.File,          // past daily sales, as CSV with item, price, days_left and sold
  endings: Endings,           // the cents that a price may end in, such as 99,49,29
  today: time.Date?,          // the ladders' first day, if it isn't today
  shared_shelf: Bool,         // plan each item's lots together, and sell the oldest first
  last_day_off: PercentOff?,  // price each lot at least this much lower on its sell-by date
}

Options is cli.Cli {
  lots as "LOTS",
  history as "--history FILE",
  endings as "--endings LIST",
  today as "--today DATE",
  last_day_off as "--last-day-off PERCENT"
}

type Answer = planned(Ladder) | skipped(LogLine)

fn read_input<T: Owned, E: Shown>(file: cli.File, parse: fn(Str) -> T fails E) -> T {
  text = io.read_text(file.path()) catch e {
    fail Fatal { exit_code: could_not_start, message: "{e}" }
  }

  parse(text) catch e {
    fail Fatal { exit_code: could_not_start, message: "{file}: {e}" }
  }
}

fn local_date() -> time.Date {
  here = zone.local(system.time_zone()) catch e {
    fail Fatal { exit_code: could_not_start, message: "can't tell the date, so pass --today: {e}" }
  }

  here.to_local(Clock.now()).date
}

// Returns an answer for each of the lots that share a shelf.
fn plan_shelf(item: Str, shelf: [Lot], terms: Terms) -> Map<Lot, Answer> {
  proved require every lot in shelf { lot.item == item and lot.is_countable() }
  claim every lot in shelf { result.has(lot) }
  claim every lot, answer in result {
    if answer is :planned(ladder) { is_ladder_for(lot, ladder, terms) }
  }

  // A lot's ladder is from its queue's plan. It's only skipped if it's refused or that fails.
  claim before planning.plan_queue(_, queue, _) { Queue.form(shelf, terms) returned (queue, _) }

  claim every lot, answer in result {
    if answer is :planned(ladder) {
      any planning.plan_queue(_, _, _) returned plan { plan.ladders.has(ladder) }
    } else {
      Queue.form(shelf, terms).1.has(lot) or planning.plan_queue failed _
    }
  }

  (queue, refused) = Queue.form(shelf, terms)
  var answers = Map<Lot, Answer>()
  for lot, reason in refused {
    invariant every done, _ in refused { _rest.has(done) or answers.has(done) }

    answers[lot] = :skipped("{reason}")
  }

  plan = planning.plan_queue(item, queue, planning.max_bytes_per_queue) catch e {
    for at, lot in queue.lots {
      invariant every done, _ in refused { answers.has(done) }
      invariant every done in queue.lots[..at] { answers.has(done) }

      answers[lot] = :skipped("{e}")
    }

    return answers
  }

  for at, ladder in plan.ladders {
    invariant every done, _ in refused { answers.has(done) }
    invariant every i in 0..at { answers.has(queue.lots[i]) }

    answers[ladder.lot] = :planned(ladder)
  }

  answers
}

// It's this lot's ladder, which is planned under these terms and starts today.
spec fn is_ladder_for(lot: Lot, ladder: Ladder, terms: Terms) -> Bool {
  ladder.lot == lot
    and ladder.terms == terms
    and time.days_between(terms.today, ladder.steps[0].date) == 0
}

// The lot's ladder was printed, or it was reported as having none.
spec fn was_answered(lot: Lot) -> Bool {
  (any print_ladder(ladder) returned _ { ladder.lot == lot })
    or (any report_skipped(skipped, _) returned _ { skipped == lot })
}

spec fn was_given(lot: Lot, answer: Answer, terms: Terms) -> Bool {
  (if answer is :planned(ladder) { is_ladder_for(lot, ladder, terms) })
    and any plan_shelf(_, _, asked) returned answers {
      asked == terms and answers.get(lot) == answer
    }
}

// A shelf is planned when its first lot comes up, and its other answers wait for their turns.
fn take_answer(lot: Lot, shelf: [Lot], terms: Terms, edit waiting: Map<Lot, Answer>) -> Answer {
  proved require shelf.has(lot)
    and every other in shelf { other.item == lot.item and other.is_countable() }
  claim (old waiting).get(lot) == result or was_given(lot, result, terms)
  claim every other, answer in waiting {
    (old waiting).get(other) == answer or was_given(other, answer, terms)
  }

  if not waiting.has(lot) {
    for planned, answer in plan_shelf(lot.item, shelf, terms) {
      invariant every other, given in waiting {
        (old waiting).get(other) == given or was_given(other, given, terms)
      }

      waiting[planned] = answer
    }
  }

  waiting.swap_remove(lot) else panic("a shelf has an answer for each of its lots")
}

fn print_ladders(department: [Lot], terms: Terms, is_shared: Bool) -> u8 {
  proved require every lot in department { lot.is_countable() }

  // No lot is passed over in silence or answered twice, and the exit code says if any was skipped.
  claim if succeeds {
    every lot in department { was_answered(lot) }
  }

  claim if succeeds {
    print_ladder.calls.size + report_skipped.calls.size == department.size
  }

  claim if succeeds {
    result == if report_skipped called { some_lots_skipped } else { 0 }
  }

  // A shelf has all of an item's lots if it's shared, and otherwise just one.
  claim before plan_shelf(item, shelf, _) {
    if is_shared { shelf == department.filter(lot => lot.item == item) } else { shelf.size == 1 }
  }

  // Each lot gets the answer from its shelf, and only lost output ends the run early.
  claim before print_ladder(ladder) { was_given(ladder.lot, :planned(ladder), terms) }
  claim before report_skipped(lot, reason) { was_given(lot, :skipped(reason), terms) }
  claim if fails { print failed _ }

  print(report.header)
  by_item = department.group_by(lot => lot.item)

  var waiting = Map<Lot, Answer>(), exit_code: u8 = 0
  for at, lot in department {
    invariant every done in department[..at] { was_answered(done) }
    invariant exit_code == if report_skipped called { some_lots_skipped } else { 0 }
    invariant every other, answer in waiting { was_given(other, answer, terms) }

    shelf = if is_shared { by_item[lot.item][..] } else { department[at..at + 1] }
    match take_answer(lot, shelf, terms, edit waiting) {
      :planned(ladder) => print_ladder(ladder)
      :skipped(reason) => exit_code = report_skipped(lot, reason)
    }
  }

  exit_code
}

// Returns the rows that the model may learn from.
fn leave_out_mistyped(take history: List<Sale>) -> List<Sale> {
  claim result == (old history).filter(sale => not mistyped.is_mistyped(sale, old history))

  // No row goes missing in silence, and there are no more warnings than missing rows.
  claim every sale in old history { result.has(sale) or warn_of_mistyped_price(sale) called }
  claim result.size + warn_of_mistyped_price.calls.size == (old history).size

  mistyped.Sifted { kept, left_out } = mistyped.sift(history)
  for at, sale in left_out {
    invariant every done in left_out[..at] { warn_of_mistyped_price(done) called }

    warn_of_mistyped_price(sale)
  }

  kept
}

fn run(options: Options) -> u8 {
  // All the lots that were read are planned, with the options that were given.
  claim before print_ladders(department, terms, is_shared) {
    (any lots.parse(_) returned parsed { parsed == department })
      and terms.endings == options.endings.cents
      and terms.last_day_off == options.last_day_off
      and is_shared == options.shared_shelf
      and if options.today is some(given) {
        terms.today == given
      } else {
        local_date returned terms.today
      }
  }

  claim if succeeds { print_ladders returned result }

  // The history that's held for the model is all that was read, less the mistyped rows.
  claim before forecasts.Cache.new(kept) {
    any demand.parse_history(_) returned parsed { leave_out_mistyped(parsed) returned kept }
  }

  today = options.today else local_date()
  terms = Terms { endings: options.endings.cents, today, last_day_off: options.last_day_off }
  department = read_input(options.lots, text => lots.parse(text))
  history = read_input(options.history, text => demand.parse_history(text))
  with forecasts.Loaded = forecasts.Cache(leave_out_mistyped(history)) {
    forecasts.load() catch e { fail Fatal { exit_code: could_not_start, message: "{e}" } }
    print_ladders(department, terms, options.shared_shelf)
  }
}

fn main() -> u8 {
  options = cli.read<Options>("markdown") catch e { return cli.report(e) }
  run(options) catch e { io.report(e.exit_code, "markdown: {e.message}") }
}
