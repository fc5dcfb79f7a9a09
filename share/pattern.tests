fn decided(day: Str, verdict: Verdict) -> Decision {
  Decision {
    id: day,
    title: day,
    check_on: time.Date.parse(day) else panic("that's a date"),
    verdict,
  }
}

fn run_of(verdicts: [Verdict]) -> List<Decision> { verdicts.map(it => decided("2027-01-01", it)) }

test "a share is rounded to the nearest percent" {
  expect Share { part: 1, whole: 3 }.percent() == 33 and Share { part: 2, whole: 3 }.percent() == 67
  expect Share { part: 1, whole: 8 }.percent() == 13
    and Share { part: 0, whole: 0 }.percent() is none
}

test "quarters run without gaps, whatever order the decisions come in" {
  quarters = by_quarter([
    decided("2028-04-01", :weak_but_lucky),
    decided("2027-09-30", :sound_but_unlucky),
    decided("2027-10-01", :sound_and_successful),
    decided("2027-12-31", :weak_and_failed),
  ])

  expect quarters.map(it => (it.year, it.number)) == [(2027, 3), (2027, 4), (2028, 1), (2028, 2)]
  expect quarters.map(it => Int(it.decisions.size)) == [1, 2, 0, 1]
  expect quarters.filter_map(it => it.sound_so_far.percent()) == [100, 67, 67, 50]
  expect quarters.filter_map(it => it.successful_so_far.percent()) == [0, 33, 33, 50]
  expect by_quarter([]).is_empty()
}

test "each decision is in exactly one quarter" (days: List<(u8, Verdict)>) {
  decisions = days.map(((weeks, verdict)) => Decision {
    ..decided("2027-01-01", verdict),
    check_on: time.Date.from_day_number(20_000 + Int(weeks) * 7),
  })

  expect by_quarter(decisions).flat_map(it => it.decisions).sorted_by(it => it.check_on)
    == decisions.sorted_by(it => it.check_on)
}

test "the reading sets good luck against bad" {
  four = run_of([:sound_and_successful, :sound_and_successful, :weak_and_failed, :weak_and_failed])
  expect reading(four) == "It's too early to read much into this."
  expect reading(four + run_of([:weak_and_failed])) == "Every result has matched its reasoning."
  expect reading(four + run_of([:weak_but_lucky]))
    == "Results have been better than the reasoning: 1 weak call came off, and 0 sound ones didn't."
  expect reading(four + run_of([:sound_but_unlucky])).starts_with("The reasoning has been better")
  expect reading(four + run_of([:sound_but_unlucky, :weak_but_lucky]))
    .starts_with("Luck has evened out")
}
