fn date(text: Str) -> time.Date { time.Date.parse(text) else panic("that isn't a date") }

test "the last days come after a quarter and a half of the span, or else 7 and 30 days" {
  (check_on, changes, ratings) = each(
    ("9999-12-31", "2027-03-08", "2027-03-31"),
    ("2027-12-01", "2027-03-08", "2027-03-31"),
    ("2027-04-30", "2027-03-08", "2027-03-31"),
    ("2027-04-29", "2027-03-08", "2027-03-30"),
    ("2027-03-29", "2027-03-08", "2027-03-15"),
    ("2027-03-28", "2027-03-07", "2027-03-14"),
    ("2027-03-11", "2027-03-03", "2027-03-06"),
    ("2027-03-03", "2027-03-01", "2027-03-02"),
    ("2027-03-02", "2027-03-01", "2027-03-01"),
  )

  expect of(date("2027-03-01"), date(check_on))
    == LastDays { changes: date(changes), ratings: date(ratings) }
}

test "the count runs on through a new year and a leap day" {
  expect of(date("2027-12-30"), date("2029-01-01"))
    == LastDays { changes: date("2028-01-06"), ratings: date("2028-01-29") }
  expect of(date("2028-02-25"), date("2029-01-01"))
    == LastDays { changes: date("2028-03-03"), ratings: date("2028-03-26") }
}
