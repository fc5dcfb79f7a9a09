// Changes close early, and then ratings, so that nobody acts with hindsight.
import time

// Each runs until it ends, at midnight in Singapore.
pub data LastDays { changes: time.Date, ratings: time.Date }

// `first_day` is the day of version 1, since a revision never restarts the count.
pub fn of(first_day: time.Date, check_on: time.Date) -> LastDays {
  spec span = check_on.day_number() - first_day.day_number()
  claim result.changes.day_number() - first_day.day_number() == min(span.floor_div(4), 7)
  claim result.ratings.day_number() - first_day.day_number() == min(span.floor_div(2), 30)

  first = first_day.day_number()
  days = check_on.day_number() - first
  LastDays {
    changes: time.Date.from_day_number(first + min(days.floor_div(4), 7)),
    ratings: time.Date.from_day_number(first + min(days.floor_div(2), 30)),
  }
}

// ## What must never happen

// Unless the span is one day, the committee has at least a whole day to rate the last revision.
pub proof fn the_author_never_has_the_last_word(first_day: time.Date, check_on: time.Date) {
  claim if check_on.day_number() - first_day.day_number() > 1 {
    of(first_day, check_on).changes < of(first_day, check_on).ratings
  }
}

pub proof fn nothing_closes_before_it_is_written_or_is_open_once_due(
  first_day: time.Date,
  check_on: time.Date,
) {
  spec last = of(first_day, check_on)
  claim if first_day < check_on { first_day <= last.changes <= last.ratings < check_on }
}
