// Goes through the department's lots in input order, and prints or reports each one.
import ./answers { Answer, take_answer, was_given }
import ./exits { some_lots_skipped }
import ./lots { Lot }
import ./output { print, print_ladder, report_skipped }
import ./report
import ./terms { Terms }

// The lot's ladder was printed, or it was reported as having none.
spec fn was_answered(lot: Lot) -> Bool {
  (any print_ladder(ladder) returned _ { ladder.lot == lot })
    or (any report_skipped(skipped, _) returned _ { skipped == lot })
}

// Returns the exit code.
pub fn print_ladders(department: [Lot], terms: Terms, is_shared: Bool) -> u8 {
  proved require every lot in department { lot.is_countable() }

  // No lot is passed over in silence or answered twice, and the exit code says if any was skipped.
  claim if succeeds {
    every lot in department { was_answered(lot) }
  }

  claim if succeeds {
    print_ladder.calls.size + report_skipped.calls.size == department.size
  }

  claim if succeeds {
    result == if report_skipped called { some_lots_skipped } else { 0 }
  }

  // A shelf has all of an item's lots if it's shared, and otherwise just one.
  claim before answers.plan_shelf(item, shelf, _) {
    if is_shared { shelf == department.filter(lot => lot.item == item) } else { shelf.size == 1 }
  }

  // Each lot gets the answer from its shelf, and only lost output ends the run early.
  claim before print_ladder(ladder) { was_given(ladder.lot, :planned(ladder), terms) }
  claim before report_skipped(lot, reason) { was_given(lot, :skipped(reason), terms) }
  claim if fails { print failed _ }

  print(report.header)
  by_item = department.group_by(lot => lot.item)

  var waiting = Map<Lot, Answer>(), exit_code: u8 = 0
  for at, lot in department {
    invariant every done in department[..at] { was_answered(done) }
    invariant every other, answer in waiting { was_given(other, answer, terms) }

    shelf = if is_shared { by_item[lot.item][..] } else { department[at..at + 1] }
    match take_answer(lot, shelf, terms, edit waiting) {
      :planned(ladder) => print_ladder(ladder)
      :skipped(reason) => exit_code = report_skipped(lot, reason)
    }
  }

  exit_code
}
