// What every ladder in a run is planned under.
import time
import ./prices { Ending, PercentOff }

pub data Terms {
  endings: List<Ending>,
  today: time.Date,
  // This is none if no markdown is promised.
  last_day_off: PercentOff? = none,
}
