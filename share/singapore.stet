// The office keeps Singapore's calendar, wherever its server or its people are.
import time

// Singapore has been eight hours ahead of UTC since 1982, and has no daylight saving.
pub fn date(moment: Moment) -> time.Date { time.date(moment + 8h) }

pub fn time_of_day(moment: Moment) -> time.TimeOfDay {
  time.TimeOfDay.from_ms_since_midnight((moment + 8h).ms().floor_mod(86_400_000))
}

pub fn has_arrived(day: time.Date, now: Moment) -> Bool {
  // A day begins there eight hours before it does in UTC.
  claim if now.ms() >= 0 {
    result == (now.ms() >= (day.day_number() * 24 - 8) * 3_600_000)
  }

  day <= date(now)
}

pub fn has_ended(day: time.Date, now: Moment) -> Bool {
  // A day ends there at 16:00 in UTC, apart from the calendar's last, which has none after it.
  claim if now.ms() >= 0 and day < time.Date { year: 9999, month: 12, day: 31 } {
    result == (now.ms() >= (day.day_number() * 24 + 16) * 3_600_000)
  }

  day < date(now)
}

test "a day arrives and ends at midnight in Singapore" {
  day = time.Date { year: 2027, month: 3, day: 2 }
  midnight = time.parse("2027-03-02T00:00:00+08:00") else panic("that's a time")
  expect not has_arrived(day, midnight - 1ms)
  expect has_arrived(day, midnight)
  expect has_arrived(day, midnight + 48h)
  expect not has_ended(day, midnight + 24h - 1ms) and has_ended(day, midnight + 24h)
}
