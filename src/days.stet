// Runs of consecutive days.
import time { Date, DayNumber }

// The days from `first` up to `end`, which isn't one of them.
pub data Days { first: DayNumber, end: DayNumber } where first < end

pub fn Days.size(self) -> Int { @end - @first }

pub spec fn Days.has(self, day: Int) -> Bool { @first <= day < @end }

pub fn Days.covers(self, other: Days) -> Bool {
  claim result == (@has(other.first) and @has(other.end - 1))

  @first <= other.first and other.end <= @end
}

// Returns the days that are in both, or none if there aren't any.
pub fn Days.overlap(self, other: Days) -> Days? {
  claim every day: Int {
    (result is some(both) and both.first <= day < both.end)
      == (@first <= day < @end and other.first <= day < other.end)
  }

  first = max(@first, other.first)
  end = min(@end, other.end)
  if first < end { Days { first, end } } else { none }
}

pub fn Days.first_date(self) -> Date {
  claim result.day_number() == @first

  Date.from_day_number(@first)
}

pub fn Days.last_date(self) -> Date {
  claim result.day_number() == @end - 1

  Date.from_day_number(@end - 1)
}
