// What the scenes share. A scene starts on 1 March 2027, at 17:00 in Singapore.
import calls { Edit, Seen }
import test_tabs { BrowserTab }
import time
import server/scenarios {
  Checkpoint, TestClient, anonymous, as_user, becomes_true, checkpoint, last_as_reply, move_clock,
}
import ../share/figures { Amount, Figure }
import ../share/proposal { Proposal, Target }
import ../share/roles { Role }
import ./account { UserName }
import ./chairing
import ./people { Person }
import ./rating
import ./reading { Details }
import ./recommendations
import ./reset

// ## People

// Returns the code in the newest mail to them, which starts with that or with a link that ends in
// it.
pub fn mailed_code(name: Str, since: Checkpoint) -> Text {
  to_them: Text = "MAIL {name.lower_ascii()}@example.com"
  expect becomes_true(20s, () => not since.outgoing_calls(to_them).is_empty())
  line = copy last_as_reply(since.outgoing_calls(to_them)).body.lines()[0]
  Text(line.cut('#').1 else line)
}

// The settings in `play` add a chair, who is `signed_in("chair")`.
pub fn signed_in(name: Str) -> TestClient {
  signing_in = Server.account.sign_in("{name}@example.com", "a-password")
  as_user(name).with_login(anonymous().post_call(signing_in))
}

pub fn sign_in_by_form(tab: BrowserTab, name: Str, password: Str) {
  tab.type("Email", "{name}@example.com")
  tab.type("Password", password)
  tab.click("Sign in")
}

pub fn sign_out(tab: BrowserTab) {
  tab.click("Your account")
  tab.click("Sign out")
  expect tab.is_visible("Welcome")
}

// They change their password on another device, which this returns. It's then changed back, so that
// they sign in as before.
pub fn end_sessions(name: Str) -> TestClient {
  device = signed_in(name)
  changed = device.with_login(
    device.post_call(Server.account.change_password("a-password", "another-password"))
  )
  changed.send(Server.account.change_password("another-password", "a-password"))
  signed_in(name)
}

// Returns someone whom the chair has invited, and their account's id.
pub fn invited(name: Str, role: Role = :adviser) -> (TestClient, Text) {
  (chair, since) = (signed_in("chair"), checkpoint())
  chair.send(Server.people.invite(name, "{name}@example.com", role))
  anonymous().send(Server.reset.set_password(mailed_code(name, since), "a-password"))
  (signed_in(name), id_of(chair, name))
}

fn listed(chair: TestClient, login: Str) -> Person {
  everyone = chair.send(Server.people.list())
  copy (everyone.first_where(it => it.email == "{login}@example.com") else panic("not listed"))
}

pub fn id_of(chair: TestClient, login: Str) -> Text { listed(chair, login).id }

// `login` is the name that they were invited with.
pub fn rename(chair: TestClient, login: Str, name: UserName) {
  person = listed(chair, login)
  _ = chair.send(Server.people.rename(person.id, Edit.of(person.name, name)))
}

// Ann and Bo are advisers, and Cy and Di are on the committee.
pub data Office {
  ann: TestClient,
  bo: TestClient,
  cy: TestClient,
  di: TestClient,
  chair: TestClient,
}

pub fn open_office() -> Office {
  Office {
    ann: invited("ann").0,
    bo: invited("bo").0,
    cy: invited("cy", :committee).0,
    di: invited("di", :committee).0,
    chair: signed_in("chair"),
  }
}

// A session lasts 30 days, so a scene that skips further needs this.
pub fn signed_in_again() -> Office {
  Office {
    ann: signed_in("ann"),
    bo: signed_in("bo"),
    cy: signed_in("cy"),
    di: signed_in("di"),
    chair: signed_in("chair"),
  }
}

// ## Time

pub fn date(text: Str) -> time.Date { time.Date.parse(text) else panic("that isn't a date") }

// That long after the start of that day in Singapore.
pub fn moment(day: Str, offset: Duration) -> Moment {
  (time.parse("{day}T00:00:00+08:00") else panic("that isn't a date")) + offset
}

pub fn clock() -> Moment {
  Moment.checked_from_ms(checkpoint().at) else panic("that's a time")
}

pub fn go_to(day: Str, offset: Duration = 0s) { move_clock(moment(day, offset) - clock()) }

// ## Recommendations

const usual_reasoning = "Rates have peaked, and yields are well above their average."

// Its target is a return of at least 8%.
pub fn proposal(
  title: Str = "Buy Singapore REITs",
  check_on: Str = "2027-03-03",
  reasoning: Str = usual_reasoning,
) -> Proposal {
  Proposal {
    title,
    asset_class: :property,
    reasoning,
    target: Target {
      measure: "Total return",
      direction: :at_least,
      figure: Figure(8),
      unit: :percent,
    },
    check_on: date(check_on),
  }
}

pub fn write(
  author: TestClient,
  title: Str = "Buy Singapore REITs",
  check_on: Str = "2027-03-03",
  reasoning: Str = usual_reasoning,
) -> Text {
  author.send(Server.recommendations.write(proposal(title, check_on, reasoning)))
}

pub fn details(reader: TestClient, id: Str) -> Details { reader.send(Server.reading.details(id)) }

pub fn revise(author: TestClient, id: Str, revised: Proposal) {
  _ = author.send(
    Server.recommendations.revise(id, Edit.of(details(author, id).wording.proposal, revised))
  )
}

pub fn reword(author: TestClient, id: Str, reasoning: Str) {
  revise(author, id, Proposal { ..details(author, id).wording.proposal, reasoning })
}

pub fn withdraw(author: TestClient, id: Str, version: Int = 1) {
  author.send(Server.recommendations.withdraw(id, Seen.of(version), "The price ran away."))
}

pub fn rate(
  rater: TestClient,
  id: Str,
  opinion: rating.Opinion,
  version: Int = 1,
  note: rating.Note = "",
) {
  rater.send(Server.rating.rate(id, Seen.of(version), opinion, note))
}

pub fn lock(chair: TestClient, id: Str, version: Int = 1) {
  chair.send(Server.chairing.lock(id, Seen.of(version)))
}

pub fn enter_result(chair: TestClient, id: Str, actual: Amount) {
  chair.send(Server.chairing.enter_result(id, Figure(actual), ""))
}

pub fn correct_result(chair: TestClient, id: Str, actual: Amount, entries: Int = 1) {
  chair.send(Server.chairing.correct_result(id, Seen.of(entries), Figure(actual), "Mistyped."))
}

// Cy and Di both approve, which is enough for a lock.
pub fn approve(team: Office, id: Str, version: Int = 1) {
  for rater in [team.cy, team.di] { rate(rater, id, :sound, version: version) }
}

// Cy, Di and the chair give these opinions, in that order, and the chair then locks it.
pub fn rate_and_lock(team: Office, id: Str, opinions: [rating.Opinion]) {
  raters = [team.cy, team.di, team.chair]
  for i, opinion in opinions { rate(raters[i], id, opinion) }
  lock(team.chair, id)
}
