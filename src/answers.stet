// Finds each lot's answer, which is its ladder or the reason that it has none.
import time
import ./ladder { Ladder }
import ./lots { Lot }
import ./planning { max_bytes_per_queue, plan_queue }
import ./queue { Queue }
import ./terms { Terms }

pub type Answer = planned(Ladder) | skipped(LogLine)

// It's this lot's ladder, which is planned under these terms and starts today.
spec fn is_ladder_for(lot: Lot, ladder: Ladder, terms: Terms) -> Bool {
  ladder.lot == lot
    and ladder.terms == terms
    and time.days_between(terms.today, ladder.steps[0].date) == 0
}

// The lot's shelf was planned under these terms, and gave it this answer.
pub spec fn was_given(lot: Lot, answer: Answer, terms: Terms) -> Bool {
  (if answer is :planned(ladder) { is_ladder_for(lot, ladder, terms) })
    and any plan_shelf(_, _, asked) returned answers {
      asked == terms and answers.get(lot) == answer
    }
}

// A shelf is planned when its first lot comes up, and its other answers wait for their turns.
pub fn take_answer(lot: Lot, shelf: [Lot], terms: Terms, edit waiting: Map<Lot, Answer>) -> Answer {
  proved require shelf.has(lot)
    and every other in shelf { other.item == lot.item and other.is_countable() }
  claim (old waiting).get(lot) == result or was_given(lot, result, terms)
  claim every other, answer in waiting {
    (old waiting).get(other) == answer or was_given(other, answer, terms)
  }

  if not waiting.has(lot) {
    for planned, answer in plan_shelf(lot.item, shelf, terms) {
      invariant every other, given in waiting {
        (old waiting).get(other) == given or was_given(other, given, terms)
      }

      waiting[planned] = answer
    }
  }

  waiting.swap_remove(lot) else panic("a shelf has an answer for each of its lots")
}

// Returns an answer for each of the lots that share a shelf.
fn plan_shelf(item: Str, shelf: [Lot], terms: Terms) -> Map<Lot, Answer> {
  proved require every lot in shelf { lot.item == item and lot.is_countable() }
  claim every lot in shelf { result.has(lot) }
  claim every lot, answer in result {
    if answer is :planned(ladder) { is_ladder_for(lot, ladder, terms) }
  }

  // A lot's ladder is from its queue's plan. It's only skipped if it's refused or that fails.
  claim before plan_queue(_, queue, _) { Queue.form(shelf, terms) returned (queue, _) }

  claim every lot, answer in result {
    if answer is :planned(ladder) {
      any plan_queue(_, _, _) returned plan { plan.ladders.has(ladder) }
    } else {
      Queue.form(shelf, terms).1.has(lot) or plan_queue failed _
    }
  }

  (queue, refused) = Queue.form(shelf, terms)
  var answers = Map<Lot, Answer>()
  for lot, reason in refused {
    invariant every done, _ in refused { _rest.has(done) or answers.has(done) }

    answers[lot] = :skipped("{reason}")
  }

  plan = plan_queue(item, queue, max_bytes_per_queue) catch e {
    for at, lot in queue.lots {
      invariant every done, _ in refused { answers.has(done) }
      invariant every done in queue.lots[..at] { answers.has(done) }

      answers[lot] = :skipped("{e}")
    }

    return answers
  }

  for at, ladder in plan.ladders {
    invariant every done, _ in refused { answers.has(done) }
    invariant every i in 0..at { answers.has(queue.lots[i]) }

    answers[ladder.lot] = :planned(ladder)
  }

  answers
}
