// What a mail says, and whether one is due. mailing.stet sends it.
import time
import server/members { Member }
import ../share/dates
import ../share/headline
import ../share/singapore
import ../share/status { Status }
import ./access { Caller }
import ./journal { Entry }
import ./news
import ./standing
import ./state { Fact, State }
import ./waiting { ToLock, Waiting }

// A case's name is saved, in the keys of `State.told`.
pub table Heading | label: Str {
  results_due     | "Results to enter"
  to_rate         | "Waiting for your rating"
  to_lock         | "Ready to lock"
  news            | "Your recommendations"
}

pub data Telling { id: Text, heading: Heading, fact: Fact }

// `tellings` is what its reader hasn't yet been told, including what there was no room to list.
pub data Letter { subject: Text, text: Text, tellings: List<Telling> = [] }

data Line { telling: Telling, text: Text }

const lines_listed = 20

// Returns none if no mail is due.
pub fn morning(db: State, people: [Member], reader: Caller, site_url: Href) -> Letter? {
  claim if result is some(letter) {
    every telling in letter.tellings { access.may_see(db, reader, telling.id) }
  }

  theirs = waiting.of(db, people, reader)
  lines = morning_lines(db, reader, theirs)
  if lines.is_empty() { return none }

  today = singapore.date(reader.now)
  tellings = lines.map(it => it.telling).filter(it => is_untold(db, reader, it))
  is_due = not tellings.is_empty()
    or theirs.to_rate.any(it => it.rate_by.day_number() - today.day_number() is 0 | 3)
    or not was_mailed_this_week(db, reader.id, today)
  if not is_due { return none }

  Letter { subject: subject(lines), text: sections(lines, site_url) + footer(site_url), tellings }
}

// Returns none if they can no longer rate it, or have done so.
pub fn chase(db: State, reader: Caller, id: Str, site_url: Href) -> Letter? {
  claim if result is some(letter) {
    access.may_see(db, reader, id) and letter.tellings.is_empty()
  }

  found = try access.visible(db, reader, id)
  if not access.awaits_rating(db, reader, found) { return none }
  entry = journal.entry(db, reader, found)
  Letter {
    subject: "Please rate: {on_one_line(entry.title)}",
    text: sections([rating_line(db, reader, entry)], site_url),
  }
}

fn is_untold(db: State, reader: Caller, telling: Telling) -> Bool {
  access.told(db, reader, telling.id, telling.heading.name) != telling.fact
}

fn was_mailed_this_week(db: State, reader_id: Text, today: time.Date) -> Bool {
  [0, 1, 2, 3, 4, 5, 6].any(days_ago => {
    today.plus_days(-days_ago) is some(day)
      and db.handovers.get((reader_id, state.morning_topic, day)) == :taken
  })
}

// ## Lines

fn morning_lines(db: State, reader: Caller, theirs: Waiting) -> List<Line> {
  proved require theirs.is_for(db, reader)
  claim every line in result { access.may_see(db, reader, line.telling.id) }

  theirs.results_due.map(it => waiting_line(db, reader, it, :results_due, ""))
    + theirs.to_rate.map(it => rating_line(db, reader, it))
    + theirs.to_lock.map(it => lock_line(db, reader, it))
    + news_lines(db, reader)
}

fn waiting_line(db: State, reader: Caller, entry: Entry, heading: Heading, more: Str) -> Line {
  version = journal.opened(db, reader, entry).saved.wording.version
  Line {
    telling: Telling { id: entry.id, heading, fact: :waiting(version) },
    text: "{entry.title} · {entry.author} · Check on {dates.day(entry.check_on)}{more}",
  }
}

fn rating_line(db: State, reader: Caller, entry: Entry) -> Line {
  earlier = access.earlier_rated_version(db, reader, journal.opened(db, reader, entry))
  revised = if earlier is none { "" } else { " · Revised" }
  waiting_line(db, reader, entry, :to_rate, " · Rate by {dates.day(entry.rate_by)}{revised}")
}

fn lock_line(db: State, reader: Caller, ready: ToLock) -> Line {
  ratings = ready.entry.rater_count.with_noun("rating", "ratings")
  waiting_line(db, reader, ready.entry, :to_lock, " · {ratings}, {ready.to_come} to come")
}

// Latest check date first.
fn news_lines(db: State, reader: Caller) -> List<Line> {
  claim every line in result { db.recommendations.row(line.telling.id)?.owner == reader.id }

  var dated = List<(Int, Line)>()
  for id in db.recommendations.keys_in(:all) {
    invariant every item in dated {
      db.recommendations.row(item.1.telling.id)?.owner == reader.id
    }

    if db.recommendations.read(id, row => row.owner == reader.id) != true { continue }
    found = access.visible(db, reader, id) else panic("an author can open their own")
    fact = news.of(db, reader, found, access.told(db, reader, id, Heading.news.name)) else continue
    proposal = found.saved.wording.proposal
    text = "{proposal.title} · {how_it_stands(fact, standing.status(db, found, reader.now))}"
    dated.push(
      (proposal.check_on.day_number(), Line { telling: Telling { id, heading: :news, fact }, text })
    )
  }

  dated.sorted_by(it => -it.0).map(it => it.1)
}

fn how_it_stands(fact: Fact, status: Status) -> Text {
  if fact is :judged(verdict) { return verdict.nickname }
  if status == :due { "Locked · {status.label}" } else { status.label }
}

// ## The text

fn subject(lines: [Line]) -> Text {
  ids = lines.filter(it => it.telling.heading != :news).map(it => it.telling.id)
  headline.of(ids) else "There's news of your recommendations"
}

fn sections(lines: [Line], site_url: Href) -> Text {
  Heading.all.map(heading => section(lines, heading, site_url)).join("")
}

fn section(lines: [Line], heading: Heading, site_url: Href) -> Text {
  var text = "{heading.label}\n\n", count = 0
  for line in lines {
    if line.telling.heading != heading { continue }
    count += 1
    if count > lines_listed { continue }
    link: Href = "{site_url}/recommendations/{line.telling.id}"
    text.add("- {on_one_line(line.text)}\n  {link}\n")
  }

  if count == 0 { return "" }
  if count > lines_listed { text.add("- and {count - lines_listed} more\n") }
  text + "\n"
}

// Otherwise a title could pass for a line of its own, or make the whole mail invalid.
fn on_one_line(text: Str) -> Text {
  var plain = ""
  for char in text.chars {
    plain.push_char(if char.is_unsafe_to_print() or char.is_space() { ' ' } else { char })
  }

  plain
}

fn footer(site_url: Href) -> Text {
  link: Href = "{site_url}/account"
  "You can switch morning mail off at {link}\n"
}
