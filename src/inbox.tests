// What the scenes about mail share.
import zone
import server/scenarios { Checkpoint, TestClient, checkpoint, move_clock, wait }
import ../share/singapore
import ./chairing
import ./office { Office, clock, go_to, moment, open_office, write }

// `to` is a name, such as "cy".
pub data Mail { to: Text, at: Moment, subject: Text, text: Text }

// By day, and then by name.
pub fn mails(since: Checkpoint) -> List<Mail> {
  since.outgoing_calls("MAIL")
    .map(call => Mail {
      to: call.text.strip_prefix("MAIL ")?.cut('@').0 else panic("a mail begins with its address"),
      at: zone.parse_email_date(call.header("date"))?.moment() else panic("a mail is dated"),
      subject: call.header("subject"),
      text: call.body.replace("\r\n", "\n"),
    })
    .sorted_by(it => (singapore.date(it.at), copy it.to))
}

// Each is like "03-02 08:00 cy".
pub fn deliveries(since: Checkpoint) -> List<Text> {
  mails(since).map(it => "{"{it.at + 8h}"[5..16].replace("T", " ")} {it.to}")
}

// The `deliveries` of a mail to the chair, Cy and Di on each of those days.
pub fn to_the_raters(days: [Str], at: Str = "08:00") -> List<Text> {
  days.flat_map(day => ["chair", "cy", "di"].map(name => "{day} {at} {name}"))
}

pub fn latest_to(name: Str, since: Checkpoint) -> Mail {
  copy (mails(since).last_where(it => it.to == name) else panic("they weren't mailed"))
}

// The headings and what's under them, without the links.
pub fn Mail.lines(self) -> List<Text> {
  @text.lines().filter(it => not it.is_blank() and not it.contains("https://")).map(it => Text(it))
}

// Like `go_to`, but the server lives through 08:00 on each day along the way.
pub fn live_until(day: Str, offset: Duration = 12h) {
  loop {
    morning = moment("{singapore.date(clock() + 16h)}", 8h)
    if morning > moment(day, offset) { break }
    move_clock(morning - clock() - 3s)
    wait(8s)
  }

  go_to(day, offset)
  wait(3s)
}

// The mails have time to go.
pub fn chase(chair: TestClient, id: Str) {
  chair.send(Server.chairing.chase(id))
  wait(3s)
}

// The office, in which Ann has just written Gold. Its last day for ratings is 31 March.
pub fn office_with_gold() -> (Office, Text, Checkpoint) {
  team = open_office()
  id = write(team.ann, "Gold", "2027-12-01")
  (team, id, checkpoint())
}
