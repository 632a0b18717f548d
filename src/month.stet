// The period that a quota covers, which is a calendar month in UTC.
import time

// `end` is the first moment of the next month.
pub data Month { start: Moment, end: Moment }

pub fn containing(moment: Moment) -> Month {
  claim never panics

  days = time.date(moment).year_month()
  Month { start: days.first_day().start_of_day(), end: days.last_day().start_of_day() + 24h }
}

pub fn Month.name(self) -> Text { "{time.date(@start).year_month()}" }

// Whether it's one of the calendar's months, and not just any two moments.
pub spec fn Month.is_whole(self) -> Bool {
  opaque
  containing(@start) == self
}

pub proof fn containing_is_whole(moment: Moment) { claim containing(moment).is_whole() }

// Months don't overlap.
pub proof fn is_only_one_containing(period: Month, moment: Moment) {
  claim if period.is_whole() and period.start <= moment < period.end {
    containing(moment) == period
  }
}
