// What every ladder in a run is planned under.
import time
import ./prices { Ending, PercentOff }

pub data Terms { endings: List<Ending>, today: time.Date, last_day_off: PercentOff = 0 }
