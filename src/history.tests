// A year of decisions, which the journal's, the desk's and the patterns' scenes read back.
import server/scenarios { TestClient }
import ../share/figures { Amount }
import ./office {
  Office, enter_result, go_to, open_office, rate, rate_and_lock, signed_in_again, withdraw, write,
}
import ./rating { Opinion }

// Every target is at least 8%. It ends on 10 January 2028.
//
//   Title       Author  Check date   Ratings             Actual  Outcome
//   Gold        ann     15 Dec 2027  sound, sound        2       sound but unlucky
//   Banks       ann     10 Apr 2027  sound, sound, weak  8       sound and successful
//   Crypto      ann     1 Jul 2027   sound, weak         40      weak but lucky
//   Bonds       ann     5 Jan 2028   sound, sound        9       sound and successful
//   Yen         ann     6 Jan 2028   sound, sound        12      sound and successful
//   Shophouse   bo      1 Sep 2027   weak, weak          -3      weak and failed
//   Timber      bo      2 Sep 2027   weak, weak, sound   11      weak but lucky
//   Wine        bo      3 Sep 2027   weak, weak          1       weak and failed
//   Art         ann     1 Jun 2027                               withdrawn
//   Copper      ann     2 Jun 2027                               lapsed
//   Hotels      bo      9 Jan 2028   sound, sound                result due
//   Ships       bo      8 Jan 2028   sound                       awaiting the chair
//   Farmland    ann     1 Mar 2028   sound, sound                locked
//   Chips       ann     1 Jun 2028   Cy has rated                open
//   Ports       cy      1 May 2028                               open
pub fn a_year_on() -> Office {
  team = open_office()
  results: List<(Text, Amount)> = [
    (locked(team, team.ann, "Gold", "2027-12-15", [:sound, :sound]), 2),
    (locked(team, team.ann, "Banks", "2027-04-10", [:sound, :sound, :weak]), 8),
    (locked(team, team.ann, "Crypto", "2027-07-01", [:sound, :weak]), 40),
    (locked(team, team.ann, "Bonds", "2028-01-05", [:sound, :sound]), 9),
    (locked(team, team.ann, "Yen", "2028-01-06", [:sound, :sound]), 12),
    (locked(team, team.bo, "Shophouse", "2027-09-01", [:weak, :weak]), -3),
    (locked(team, team.bo, "Timber", "2027-09-02", [:weak, :weak, :sound]), 11),
    (locked(team, team.bo, "Wine", "2027-09-03", [:weak, :weak]), 1),
  ]

  withdraw(team.ann, write(team.ann, "Art", "2027-06-01"))
  _ = write(team.ann, "Copper", "2027-06-02")
  _ = locked(team, team.bo, "Hotels", "2028-01-09", [:sound, :sound])
  rate(team.di, write(team.bo, "Ships", "2028-01-08"), :sound)
  _ = locked(team, team.ann, "Farmland", "2028-03-01", [:sound, :sound])

  go_to("2028-01-10", 9h)
  later = signed_in_again()
  rate(later.cy, write(later.ann, "Chips", "2028-06-01"), :weak)
  _ = write(later.cy, "Ports", "2028-05-01")
  for (id, actual) in results { enter_result(later.chair, id, actual) }
  later
}

fn locked(
  team: Office,
  author: TestClient,
  title: Str,
  check_on: Str,
  opinions: [Opinion],
) -> Text {
  id = write(author, title, check_on)
  rate_and_lock(team, id, opinions)
  id
}
