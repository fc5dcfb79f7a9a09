// When changes and ratings close. Ann first writes each recommendation on 1 March 2027.
import server/scenarios
import ./main { play }
import ./office {
  details, enter_result, go_to, lock, open_office, proposal, rate, revise, signed_in_again, write,
}

test "an adviser can't escape a verdict by revising at the last minute" with scenarios {
  play(() => {
    team = open_office()
    id = write(team.ann, "Buy gold", "2027-12-01")
    for rater in [team.cy, team.di] { rate(rater, id, :weak) }
    go_to("2027-12-01", -1m)
    later = signed_in_again()
    expect revise(later.ann, id, proposal("Buy gold!", "2027-12-01")) fails e
      and e.message.contains("8 Mar 2027")
    waiting = details(later.chair, id)
    expect waiting.status.label == "Awaiting the chair"
    expect waiting.ratings.raters.map(it => it.rating is none) == [true, true]
      and waiting.ratings.tally is none

    lock(later.chair, id)
    go_to("2027-12-01")
    enter_result(later.chair, id, 7)
    expect details(later.ann, id).verdict?.nickname == "Bad call"
  })
}

test "nobody gives or changes a rating with hindsight" with scenarios {
  play(() => {
    team = open_office()
    id = write(team.ann, "Buy gold", "2027-12-01")
    go_to("2027-04-01", -1m)
    later = signed_in_again()
    rate(later.cy, id, :sound)
    go_to("2027-04-01")
    for late in [later.cy, later.di] {
      expect rate(late, id, :weak) fails e and e.message.contains("31 Mar 2027")
    }
  })
}
