// Plans one queue with Python's forecasts, and gives it up if it's too large.
import tasks
import ./forecasts
import ./outlook
import ./plan { Plan }
import ./queue { Queue }

// That's several times what 100,000 units take over 30 days, at 30 prices.
pub const max_bytes_per_queue = 1 << 30

type Stopped { reason: tasks.StopReason, lot_count: Size }

Stopped is Shown {
  fn text(self) -> LogLine {
    if @reason != :memory {
      "its planning was stopped: {@reason}"
    } else if @lot_count == 1 {
      "it's too large to plan, so check its price, quantity and date"
    } else {
      "it's too large to plan, so check its price, quantity and date, and those of its item's other lots"
    }
  }
}

type Uncountable {}

Uncountable is Shown {
  fn text(self) -> LogLine { "its item's lots are too large to total" }
}

fn plan_with_model(item: Str, queue: Queue) -> Plan {
  proved require queue.is_countable()
  proved require every lot in queue.lots { lot.item == item and lot.is_countable() }

  // The planner is never given a forecast that isn't Python's answer for these lots' item.
  claim not any outlook.call_forecast(candidates, days_left, remaining, _) returned units {
    not forecasts.model_said(item, candidates, days_left, remaining, units)
  }

  Plan.find(queue, (candidates, days_left, remaining) => {
    claim if succeeds {
      forecasts.model_said(item, candidates, days_left, remaining, result)
    }

    forecasts.ask(item, candidates, days_left, remaining)
  })
}

// A mistyped price, quantity or date can make a search of any size, which mustn't end the run.
pub fn plan_queue(item: Str, queue: Queue, max_bytes: Int) -> Plan {
  proved require every lot in queue.lots { lot.item == item and lot.is_countable() }
  claim if succeeds { result.queue == queue }

  // Unless it can't be totaled or its planning was stopped, a queue is only refused by the planner.
  claim (fails Uncountable) == not queue.is_countable()
  claim if fails and not (fails Stopped) and not (fails Uncountable) { Plan.find(queue) failed _ }

  if not queue.is_countable() { fail Uncountable {} }
  tasks.isolated(limits: tasks.Limits { memory: max_bytes }, count_nested: false, () => {
    plan_with_model(item, queue)
  }) catch tasks.StopReport(stop) {
    fail Stopped { reason: stop.reason, lot_count: queue.lots.size }
  }
}
