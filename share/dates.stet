// Dates as they're written in Singapore, which can't be misread whatever the reader's language.
import time
import ./singapore

pub fn day(date: time.Date) -> Text { "{date.day} {month(date)}" }

pub fn month(date: time.Date) -> Text {
  "{time.month_names[date.month - 1].first_bytes(3)} {date.year}"
}

pub fn day_of(moment: Moment) -> Text { day(singapore.date(moment)) }

pub fn day_and_time(moment: Moment) -> Text {
  clock = singapore.time_of_day(moment)
  "{day_of(moment)} at {clock.hour.zero_pad(2)}:{clock.minute.zero_pad(2)}"
}

expect day(time.Date { year: 2027, month: 12, day: 3 }) == "3 Dec 2027"
