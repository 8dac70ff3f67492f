// Prints ladders on standard output, and words the warnings and reports on standard error.
import io
import ./demand { Sale }
import ./exits { Fatal, output_lost, some_lots_skipped }
import ./ladder { Ladder }
import ./lots { Lot }
import ./mistyped
import ./prices { PercentOff }
import ./report

pub fn print(text: Str) {
  io.write_stdout(text) catch e {
    fail Fatal { exit_code: output_lost, message: "output was lost: {e}" }
  }
}

pub fn print_ladder(ladder: Ladder) {
  claim if succeeds {
    any io.write_stdout(text) returned _ { text == report.rows(ladder).bytes }
  }

  claim if succeeds {
    (warn_of_broken_promise called) == not ladder.keeps_promise()
  }

  print(report.rows(ladder))
  if ladder.terms.last_day_off is some(percent) and not ladder.keeps_promise() {
    warn_of_broken_promise(ladder.lot, percent)
  }
}

// The lot still has its ladder, so this doesn't change the exit code.
fn warn_of_broken_promise(lot: Lot, percent: PercentOff) {
  claim Log.line called

  Log.line(
    "markdown: lot {lot.id} can't be {percent}% off on its sell-by date, so it's as low as the store's rules allow"
  )
}

pub fn report_skipped(lot: Lot, reason: LogLine) -> u8 {
  claim io.report called and result == some_lots_skipped

  io.report(some_lots_skipped, "markdown: lot {lot.id} has no ladder: {reason}")
}

pub fn warn_of_mistyped_price(sale: Sale) {
  claim Log.line called

  Log.line(
    "markdown: a row of history for {sale.item} at {sale.price} is left out, since that's {mistyped.times_median} or more times its item's median price"
  )
}
