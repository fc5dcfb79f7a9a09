// Plays random days at the office on the real server and on a plain model, and compares what each
// person is shown. The model is written from NOTES.md, and mustn't call the server's rules.
import calls { Edit, Seen }
import random
import server/scenarios { TestClient, checkpoint, kill, set_peer, start, wait }
import ../share/figures { Amount, Figure }
import ../share/proposal { Direction, Proposal }
import ../share/roles { Role }
import ../share/status { Status }
import ../share/verdict { Verdict }
import ./access { Action }
import ./account
import ./chairing
import ./excerpts { Excerpt }
import ./inbox { live_until, mails }
import ./journal
import ./main { play }
import ./office { details, go_to, id_of, open_office }
import ./patterns
import ./rating
import ./reading
import ./recommendations
import ./search { Hit, Source, Wanted }
import ./people

// ## The model

// People are known by number, and days by their date in March.
data Case {
  id: Text,
  author: Int,
  direction: Direction,
  first_day: Int,
  check_day: Int,
  version: Int = 1,
  votes: Map<Int, Bool> = Map(),
  earlier_votes: Map<Int, Bool> = Map(),  // Each person's latest.
  is_locked: Bool = false,
  is_withdrawn: Bool = false,
  figures: List<Int> = [],
  chased_on: Int? = none,
}

fn Case.last_day_for_changes(self) -> Int { @first_day + min((@check_day - @first_day) / 4, 7) }

fn Case.last_day_for_ratings(self) -> Int { @first_day + min((@check_day - @first_day) / 2, 30) }

fn Case.allows(self, action: Action, person: Int, role: Role, today: Int) -> Bool {
  (is_open, is_due) = (not @is_locked and not @is_withdrawn, today >= @check_day)
  is_other_chair = role == :chair and person != @author
  match action {
    :revise | :withdraw =>
      person == @author and role != :chair and is_open and today <= @last_day_for_changes()
    :rate => person != @author and role != :adviser and is_open and today <= @last_day_for_ratings()
    :lock => is_other_chair
      and is_open
      and @votes.size >= if today <= @last_day_for_ratings() { 2 } else { 1 }
    :enter_result => is_other_chair and @is_locked and is_due and @figures.is_empty()
    :correct_result => is_other_chair and not @figures.is_empty()
    :chase =>
      is_other_chair and is_open and today <= @last_day_for_ratings() and @chased_on != today
  }
}

fn Case.status(self, today: Int) -> Status {
  if @is_withdrawn { return :withdrawn }
  if not @figures.is_empty() { return :judged }
  if @is_locked {
    return if today < @check_day { :locked } else { :due }
  }

  if today <= @last_day_for_ratings() { :open } else if @votes.size > 0 { :closed } else { :lapsed }
}

fn Case.reasoning(self) -> Text { "Take{@version}, of {@direction.name}." }

fn Case.note(self, rater: Int, approves: Bool) -> Text {
  "Take{@version} is {if approves { "Wise" } else { "Rash" }}, says Rater{rater}."
}

// What that person's search reads, in the order in which a passage is chosen.
fn Case.readable(self, person: Int) -> List<(Source, Text)> {
  var texts: List<(Source, Text)> = [(:reasoning, @reasoning())]
  for (rater, name) in [(0, "ann"), (1, "bo"), (4, "Chair"), (2, "cy"), (3, "di")] {
    approves = @votes.get(rater) else continue
    if @is_locked or rater == person { texts.push((:note(name), @note(rater, approves))) }
  }

  texts
}

// Every target is 8.
fn Case.verdict(self) -> Verdict? {
  actual = try @figures.last()
  is_met = actual == 8 or (actual > 8) == (@direction == :at_least)
  if @votes.count((_, approves) => approves) * 2 > @votes.size {
    if is_met { :sound_and_successful } else { :sound_but_unlucky }
  } else {
    if is_met { :weak_but_lucky } else { :weak_and_failed }
  }
}

// ## Taking steps in both

data Member {
  client: TestClient,
  id: Text,
  role: Role,
  gets_mail: Bool = true,
  mailed_on: Int? = none,
  mailed_wordings: Set<(Text, Text, Int)> = Set(),  // By heading, id and version.
  told: Map<Text, Text> = Map(),                    // How each of their own then stood.
}

const names: List<Text> = ["ann", "bo", "cy", "di", "chair"]

data World { members: List<Member>, cases: List<Case> = [], today: Int = 1 }

// Person 4 stays chair, so that someone can always change the others' roles.
const first_chair = 4

fn new_world() -> World {
  team = open_office()
  World {
    members: [
      Member { client: team.ann, id: id_of(team.chair, "ann"), role: :adviser },
      Member { client: team.bo, id: id_of(team.chair, "bo"), role: :adviser },
      Member { client: team.cy, id: id_of(team.chair, "cy"), role: :committee },
      Member { client: team.di, id: id_of(team.chair, "di"), role: :committee },
      Member { client: team.chair, id: id_of(team.chair, "chair"), role: :chair },
    ],
  }
}

fn Case.proposal(self) -> Proposal {
  var proposal = office.proposal("Version {@version}", "2027-03-{@check_day.zero_pad(2)}")
  proposal.target.direction = @direction
  proposal.reasoning = @reasoning()
  proposal
}

fn World.yet_to_rate(self, case: Case) -> List<Int> {
  [0, 1, 2, 3, 4].filter(
    it => case.allows(:rate, it, @members[it].role, @today) and not case.votes.has(it)
  )
}

fn World.write(edit self, author: Int, direction: Direction, days_ahead: Int) {
  case = Case { id: "", author, direction, first_day: @today, check_day: @today + days_ahead }
  reply = @members[author].client.post_call(Server.recommendations.write(case.proposal()))
  expected = if @members[author].role == :chair { 403 } else if days_ahead == 0 { 400 } else { 200 }
  expect reply.status() == expected
  if expected == 200 { @cases.push(Case { ..case, id: reply.text_at("") }) }
}

// `choice` is 0, 1 or 2, and picks the vote, the figure or the new check date.
fn World.attempt(edit self, person: Int, action: Action, index: Int, choice: Int) {
  Member { client, role, .. } = copy @members[person]
  since = checkpoint()
  case = copy @cases[index]
  var next = copy case
  (id, version) = (case.id, Seen.of(case.version))
  figure = Figure(Amount.units((7 + choice) * 10_000))
  reply = match action {
    :revise => {
      next = Case {
        ..case,
        version: case.version + 1,
        check_day: @today + [1, 3, 7][choice],
        votes: Map(),
      }

      for rater, approves in case.votes { next.earlier_votes[rater] = approves }
      client.post_call(Server.recommendations.revise(id, Edit.of(case.proposal(), next.proposal())))
    }
    :withdraw => {
      next.is_withdrawn = true
      client.post_call(Server.recommendations.withdraw(id, version, "No longer."))
    }
    :rate => {
      next.votes[person] = choice > 0
      note = case.note(person, choice > 0)
      client.post_call(
        Server.rating.rate(id, version, if choice > 0 { :sound } else { :weak }, note)
      )
    }
    :lock => {
      next.is_locked = true
      client.post_call(Server.chairing.lock(id, version))
    }
    :chase => {
      next.chased_on = @today
      client.post_call(Server.chairing.chase(id))
    }
    :enter_result => {
      next.figures.push(7 + choice)
      client.post_call(Server.chairing.enter_result(id, figure, ""))
    }
    :correct_result => {
      next.figures.push(7 + choice)
      client.post_call(
        Server.chairing.correct_result(id, Seen.of(Int(case.figures.size)), figure, "Typo.")
      )
    }
  }

  expected = if role == :adviser and person != case.author {
    404
  } else if not case.allows(action, person, role, @today) {
    403
  } else if action == :chase and @yet_to_rate(case).all(it => it == person) {
    403
  } else if action == :revise and next.last_day_for_changes() < @today {
    400
  } else if action == :correct_result and case.figures.last() == 7 + choice {
    400
  } else {
    200
  }

  expect reply.status() == expected
  if expected == 200 { @cases[index] = next }
  if action == :chase {
    wait(1s)
    chased = @yet_to_rate(case).filter(it => expected == 200 and it != person)
    expect mails(since).map(it => (it.to, it.lines().join(" ")))
      == chased
        .map(it => (names[it], "{to_rate} {@line(case, to_rate, it)}"))
        .sorted_by(it => copy it.0)
  }
}

fn World.set_role(edit self, person: Int, role: Role) {
  @members[first_chair].client.send(Server.people.set_role(@members[person].id, role))
  @members[person].role = role
}

// ## Comparing them

fn World.check_screens(self, person: Int) {
  Member { client, role, .. } = @members[person]
  seen = @cases.filter(it => role != :adviser or it.author == person)
  expect client.send(Server.journal.entries()).map(it => (it.id, it.status, it.verdict))
    == seen.map(it => (it.id, it.status(@today), it.verdict()))
  for case in seen {
    shown = details(client, case.id)
    expect shown.verdict == case.verdict() and shown.results.size == case.figures.size
    expect client.send(Server.reading.revisions(case.id, none)).map(it => Text(it.before.title))
      == List.filled_by(min(case.version - 1, 10), i => "Version {case.version - 1 - i}")
    expect shown.actions == Action.all.filter(it => case.allows(it, person, role, @today))
    expect Int(shown.last_days.changes.day) == case.last_day_for_changes()
      and Int(shown.last_days.ratings.day) == case.last_day_for_ratings()
    expect shown.ratings.mine_before_revision.map(it => it.opinion == :sound)
      == case.earlier_votes.get(person)
    expect shown.ratings.raters.size == case.votes.size
    for rater, approves in case.votes {
      listed = shown.ratings.raters.first_where(it => it.id == @members[rater].id)
        else panic("a rater is missing")
      expect listed.rating.map(it => it.opinion == :sound)
        == if case.is_locked or rater == person { some(approves) } else { none }
    }
  }
}

const sought: List<Text> = ["take1", "take2", "most", "wise", "rash", "says", "rater2", "rater4"]

// It asks about everyone's. Each text is short enough to be quoted whole.
fn World.check_search(self, person: Int) {
  Member { client, role, .. } = @members[person]
  var hits = List<Hit>(), quoted = List<(Text, Source, Text, Text)>()
  for case in @cases.filter(it => role != :adviser or it.author == person) {
    var spellings = List<Text>()
    for word in sought {
      (source, text) =
        case.readable(person).first_where(it => it.1.lower_ascii().contains(word)) else continue
      spellings.push(word)
      quoted.push((case.id, source, text, word))
    }

    if not spellings.is_empty() { hits.push(Hit { id: case.id, spellings }) }
  }

  expect client.send(Server.search.hits(@cases.map(it => it.id), sought)) == hits
  wanted = @cases.flat_map(case => sought.map(word => Wanted { id: case.id, spellings: [word] }))
  expect quoted == client.send(Server.search.passages(wanted)).map(it => {
    Excerpt { before, word, after, .. } = it.excerpt
    (it.wanted.id, it.source, "{before}{word}{after}", word.lower_ascii())
  })
}

fn World.check_pattern(self, person: Int) {
  own = @cases.filter(it => it.author == person)
  record = @members[person].client.send(Server.patterns.adviser(@members[person].id))
  judged = own.filter(it => it.verdict() is not none).sorted_by(it => it.check_day)
  expect record.decisions.map(it => (it.id, some(it.verdict)))
    == judged.map(it => (it.id, it.verdict()))
  expect record.withdrawn == own.count(it => it.is_withdrawn)
  expect record.lapsed == own.count(it => it.status(@today) == :lapsed)
  expect record.in_progress
    == own.count(it => it.status(@today) is :open | :closed | :locked | :due)
  expect @members[first_chair].client.send(Server.patterns.everyone()).has(record) == (own.size > 0)
}

// ## The morning mail

const to_enter = "Results to enter"
const to_rate = "Waiting for your rating"
const to_lock = "Ready to lock"

fn Case.standing(self, today: Int) -> Text? {
  if @verdict() is some(verdict) { return verdict.nickname }
  if @is_locked { "Locked" } else if @status(today) == :lapsed { "Lapsed" } else { none }
}

fn World.waiting(self, heading: Str, person: Int) -> List<Case> {
  (role, soonest) = (@members[person].role, @cases.sorted_by(it => it.check_day))
  if heading == to_enter {
    return soonest.filter(it => it.allows(:enter_result, person, role, @today))
  }

  if heading == to_lock {
    return soonest.filter(it => it.allows(:lock, person, role, @today))
  }

  soonest.filter(it => @yet_to_rate(it).has(person)).sorted_by(it => it.last_day_for_ratings())
}

fn World.line(self, case: Case, heading: Str, person: Int) -> Text {
  author = if case.author == first_chair { "Chair" } else { names[case.author] }
  var line = "- Version {case.version} · {author} · Check on {case.check_day} Mar 2027"
  if heading == to_rate {
    line.add(" · Rate by {case.last_day_for_ratings()} Mar 2027")
    if case.earlier_votes.has(person) { line.add(" · Revised") }
  } else if heading == to_lock {
    line.add(
      " · {case.votes.size.with_noun("rating", "ratings")}, {@yet_to_rate(case).size} to come"
    )
  }

  line
}

// Returns the lines of their mail, if one is due, and takes it as sent.
fn World.mail_to(edit self, person: Int) -> List<Text>? {
  var member = copy @members[person], lines = List<Text>()
  var is_due = member.mailed_on.map(day => @today - day >= 7) == true
  for heading in [to_enter, to_rate, to_lock] {
    for i, case in @waiting(heading, person) {
      if i == 0 { lines.push(heading) }
      lines.push(@line(case, heading, person))
      wording = (Text(heading), case.id, case.version)
      days_left = case.last_day_for_ratings() - @today
      if not member.mailed_wordings.has(wording) { is_due = true }
      if heading == to_rate and (days_left == 0 or days_left == 3) { is_due = true }
      _ = member.mailed_wordings.add(wording)
    }
  }

  for case in @cases.filter(it => it.author == person).sorted_by(it => -it.check_day) {
    standing = case.standing(@today) else continue
    if member.told.get(case.id) == standing { continue }
    if not lines.has("Your recommendations") { lines.push("Your recommendations") }
    is_overdue = case.status(@today) == :due
    lines.push(
      "- Version {case.version} · {standing}{if is_overdue { " · Result due" } else { "" }}"
    )
    member.told[case.id] = standing
    is_due = true
  }

  if lines.is_empty() or not is_due or not member.gets_mail { return none }
  @members[person] = Member { ..member, mailed_on: @today }
  lines
}

fn World.switch_mail(edit self, person: Int, is_on: Bool) {
  @members[person].client.send(Server.account.set_morning_mail(is_on))
  @members[person].gets_mail = is_on
}

// This ends at midnight.
fn World.finish_day(edit self, is_relay_down: Bool) {
  var expected = List<(Text, List<Text>)>()
  for person in 0..5 {
    // The first day's steps came after its morning.
    if is_relay_down or @today == 1 { break }
    if @mail_to(person) is some(lines) { expected.push((names[person], lines)) }
  }

  since = checkpoint()
  if is_relay_down { set_peer("smtp", :down, optional: true) }
  live_until("2027-03-{@today.zero_pad(2)}", 20h)
  expect mails(since).map(it => (it.to, it.lines())) == expected.sorted_by(it => copy it.0)
  @today += 1
  go_to("2027-03-{@today.zero_pad(2)}")
  set_peer("smtp", :ok, optional: true)
}

test "the server agrees with a plain model of the office" (seed: u16) with scenarios {
  set_time_limit(5m)
  play(() => {
    var world = new_world(), dice = random.new(seed)
    for _ in 0..5 {
      for _ in 0..3 {
        world.write(dice.below(5), Direction.all[dice.below(2)], [0, 1, 2, 4, 8][dice.below(5)])
      }

      for index in 0..world.cases.size {
        for _ in 0..3 {
          world.attempt(dice.below(5), Action.all[dice.below(7)], index, dice.below(3))
        }

        // Left to chance, few would be revised, or get as far as a verdict.
        if dice.below(3) == 0 {
          world.attempt(world.cases[index].author, :revise, index, dice.below(3))
        }

        for _ in 0..dice.below(5) { world.attempt(dice.below(5), :rate, index, dice.below(3)) }
        for action in [Action.chase, :lock, :enter_result, :correct_result] {
          if dice.below(2) == 0 { world.attempt(first_chair, action, index, dice.below(3)) }
        }
      }

      world.set_role(dice.below(first_chair), Role.all[dice.below(3)])
      if dice.below(4) == 0 {
        kill()
        start([])
      }

      world.switch_mail(dice.below(5), dice.below(2) == 0)
      world.finish_day(dice.below(5) == 0)
      for person in 0..5 {
        world.check_screens(person)
        world.check_search(person)
        world.check_pattern(person)
      }
    }

    // Nobody does anything more, so the last days pass and the weekly mail comes round.
    for person in 0..5 { world.switch_mail(person, true) }
    for _ in 0..16 { world.finish_day(dice.below(5) == 0) }
  })
}
