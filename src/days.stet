// Calendar days. They're numbers, so that deadlines are plain arithmetic, and clients see them as
// dates such as 2027-03-01.
import time

// The count of days since 1970-01-01, for a date in the years 0 to 9999.
pub type Day = distinct Int where -719_528 <= it <= 2_932_896

// A day that someone enters. An earlier one is a typing mistake.
pub type RecordedDay = Day where it >= -25_567, "must be in 1900 or later"

pub const last_day = Day(2_932_896)

pub Day is Shown {
  fn text(self) -> Text { "{time.Date.from_day_number(Int(self))}" }
}

pub Day is FromText {
  misfit = "must be a date, such as 2027-03-01"
  fn read(text: Str) -> Day? { Day((try time.Date.parse(text)).day_number()) }
}

// The day in UTC.
pub fn day_of(moment: Moment) -> Day { Day(time.date(moment).day_number()) }

// Returns none if that's outside the years 0 to 9999.
pub fn Day.plus_days(self, count: Int) -> Day? { Day.of(try Int(self).checked_add(count)) }

// Compares two deadlines, of which none never comes.
pub fn is_sooner(a: Day?, b: Day?) -> Bool {
  // The code and other claims both call this, so only this claim would notice a mistake in it.
  claim result == (a is some(first) and if b is some(second) { first < second })

  day = a else return false
  day < (b else return true)
}

expect "{last_day}" == "9999-12-31" and last_day.plus_days(1) is none
expect "{Day(-25_567)}" == "1900-01-01"
expect Day.read("1970-01-02") == Day(1) and "{Day(-1)}" == "1969-12-31"
expect Day.read("2027-02-29") is none
