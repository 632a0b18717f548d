// The period that a quota covers, which is a calendar month in UTC.
import time

// `end` is the first moment of the next month.
pub data Month { start: Moment, end: Moment }

pub fn containing(moment: Moment) -> Month {
  claim never panics

  days = time.date(moment).year_month()
  Month { start: days.first_day().start_of_day(), end: days.last_day().start_of_day() + 24h }
}

pub fn Month.name(self) -> Text { "{time.date(@start).year_month()}" }
