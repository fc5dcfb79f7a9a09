// What the scenes share. A scene starts on 1 March 2027, at 17:00 in Singapore.
import calls { Edit, Seen }
import time
import server/scenarios { TestClient, checkpoint, move_clock }
import ../share/figures { Amount, Figure }
import ../share/proposal { Proposal, Target }
import ./account { signed_in }
import ./chairing
import ./people { invited }
import ./rating
import ./reading { Details }
import ./recommendations

pub fn date(text: Str) -> time.Date { time.Date.parse(text) else panic("that isn't a date") }

// Its target is a return of at least 8%.
pub fn proposal(title: Str = "Buy Singapore REITs", check_on: Str = "2027-03-03") -> Proposal {
  Proposal {
    title,
    asset_class: :property,
    reasoning: "Rates have peaked, and yields are well above their average.",
    target: Target {
      measure: "Total return",
      direction: :at_least,
      figure: Figure(8),
      unit: :percent,
    },
    check_on: date(check_on),
  }
}

// Ann and Bo are advisers, and Cy and Di are on the committee.
pub data Office {
  ann: TestClient,
  bo: TestClient,
  cy: TestClient,
  di: TestClient,
  chair: TestClient,
}

pub fn open_office() -> Office {
  Office {
    ann: invited("ann").0,
    bo: invited("bo").0,
    cy: invited("cy", :committee).0,
    di: invited("di", :committee).0,
    chair: signed_in("chair"),
  }
}

// A session lasts 30 days, so a scene that skips further needs this.
pub fn signed_in_again() -> Office {
  Office {
    ann: signed_in("ann"),
    bo: signed_in("bo"),
    cy: signed_in("cy"),
    di: signed_in("di"),
    chair: signed_in("chair"),
  }
}

// Sets the clock to `offset` after the start of that day in Singapore.
pub fn go_to(day: Str, offset: Duration = 0s) {
  midnight = time.parse("{day}T00:00:00+08:00") else panic("that isn't a date")
  move_clock(Duration.from_ms(midnight.ms() - checkpoint().at) + offset)
}

pub fn write(
  author: TestClient,
  title: Str = "Buy Singapore REITs",
  check_on: Str = "2027-03-03",
) -> Text {
  author.send(Server.recommendations.write(proposal(title, check_on)))
}

pub fn details(reader: TestClient, id: Str) -> Details { reader.send(Server.reading.details(id)) }

pub fn revise(author: TestClient, id: Str, revised: Proposal) {
  _ = author.send(
    Server.recommendations.revise(id, Edit.of(details(author, id).wording.proposal, revised))
  )
}

pub fn withdraw(author: TestClient, id: Str, version: Int = 1) {
  author.send(Server.recommendations.withdraw(id, Seen.of(version), "The price ran away."))
}

pub fn rate(
  rater: TestClient,
  id: Str,
  opinion: rating.Opinion,
  version: Int = 1,
  note: rating.Note = "",
) {
  rater.send(Server.rating.rate(id, Seen.of(version), opinion, note))
}

pub fn lock(chair: TestClient, id: Str, version: Int = 1) {
  chair.send(Server.chairing.lock(id, Seen.of(version)))
}

pub fn enter_result(chair: TestClient, id: Str, actual: Amount) {
  chair.send(Server.chairing.enter_result(id, Figure(actual), ""))
}

pub fn correct_result(chair: TestClient, id: Str, actual: Amount, entries: Int = 1) {
  chair.send(Server.chairing.correct_result(id, Seen.of(entries), Figure(actual), "Mistyped."))
}

// Cy and Di both approve, which is enough for a lock.
pub fn approve(team: Office, id: Str, version: Int = 1) {
  for rater in [team.cy, team.di] { rate(rater, id, :sound, version: version) }
}

// Cy, Di and the chair give these opinions, in that order, and the chair then locks it.
pub fn rate_and_lock(team: Office, id: Str, opinions: [rating.Opinion]) {
  raters = [team.cy, team.di, team.chair]
  for i, opinion in opinions { rate(raters[i], id, opinion) }
  lock(team.chair, id)
}
