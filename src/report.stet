// Writes ladders as CSV, with a row for each day.
must only panic explicitly

import csv
import ./ladder { Ladder }

pub const header = "lot,item,date,price,sold,left,return\n"

// The lot's return is on its last row alone, so that the column adds up to the department's.
pub fn rows(ladder: Ladder) -> Text {
  var writer = csv.Writer.for_people(',', line_ending: :lf)
  for index, step in ladder.steps {
    is_last = index == ladder.steps.size - 1
    writer.write_row([
      ladder.lot.id,
      ladder.lot.item,
      "{step.date}",
      "{step.price}",
      "{step.sold}",
      "{step.left}",
      if is_last { "{ladder.expected_return()}" } else { "" },
    ])
  }

  writer.take_text()
}
