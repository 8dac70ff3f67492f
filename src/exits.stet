// The ways that a run can end, other than with every lot planned.

pub const some_lots_skipped: u8 = 1
pub const could_not_start: u8 = 2
pub const output_lost: u8 = 3

// A failure that ends the whole run.
pub data Fatal { exit_code: u8, message: LogLine }
