// What the tests of several modules share.
import time
import ./nights { Night, Nights, Weekdays }
import ./rates { Change, Value }

// ## Ranges by night number. Night 4 is a Monday.

pub const every_day: Weekdays = [true; 7]
pub const workdays: Weekdays = [true, true, true, true, true, false, false]
pub const weekends: Weekdays = [false, false, false, false, false, true, true]

pub fn range_of(first: Int, last: Int, weekdays: Weekdays = every_day) -> Nights {
  Nights.of(first, last, weekdays) else panic("the range is empty")
}

pub fn change(first: Int, last: Int, value: Value, weekdays: Weekdays = every_day) -> Change {
  Change { nights: range_of(first, last, weekdays), value }
}

// Lists the nights one by one, for the slow models. It asks the calendar for their weekdays, and
// calls nothing of the server's.
pub fn listed(first: Night, last: Night, weekdays: Weekdays) -> List<Int> {
  var found = List<Int>()
  for night in first..=last {
    if weekdays[time.Date.from_day_number(night).weekday() - 1] { found.push(night) }
  }

  found
}

// ## Ranges as the protocol writes them

// These nights are ahead of every test's clock, and the first is a Friday.
pub const march = "2030-03-01 2030-03-31 MTWTFSS"

// One room's rates, and what a SHOW then lists of their first nights.
pub const march_rates: List<Str> = [
  "SET alpina/double 2030-03-01 2030-03-31 MTWTFSS price 9000",
  "SET alpina/double 2030-03-01 2030-03-31 ----FS- price 12000",
  "SET alpina/double 2030-03-02 2030-03-03 MTWTFSS minstay 2",
  "SET alpina/double 2030-03-03 2030-03-03 MTWTFSS closed",
]

pub const show_first_nights = "SHOW alpina/double 2030-02-27 2030-03-04"
pub const first_nights = """
  OK 4
  2030-03-01 price 12000
  2030-03-02 price 12000 minstay 2
  2030-03-03 price 9000 minstay 2 closed
  2030-03-04 price 9000
  """
