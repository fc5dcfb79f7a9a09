// Dates as they're written in Singapore, which can't be misread whatever the reader's language.
import time
import ./singapore

pub fn day(date: time.Date) -> Text { "{date.day} {month(date)}" }

pub fn month(date: time.Date) -> Text {
  "{time.month_names[date.month - 1].first_bytes(3)} {date.year}"
}

pub fn day_of(moment: Moment) -> Text { day(singapore.date(moment)) }

expect day(time.Date { year: 2027, month: 12, day: 3 }) == "3 Dec 2027"
