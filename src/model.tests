// Plays random days at the office on the real server and on a plain model, and compares what each
// person is shown. The model is written from NOTES.md, and mustn't call the server's rules.
import calls { Edit, Seen }
import random
import server/scenarios { TestClient, kill, start }
import ../share/figures { Amount, Figure }
import ../share/proposal { Direction, Proposal }
import ../share/roles { Role }
import ../share/status { Status }
import ../share/verdict { Verdict }
import ./access { Action }
import ./chairing
import ./journal
import ./main { play }
import ./office { details, go_to, open_office }
import ./patterns
import ./people { id_of }
import ./rating
import ./reading
import ./recommendations

// ## The model

// People are known by number, and days by their date in March.
data Case {
  id: Text,
  author: Int,
  direction: Direction,
  first_day: Int,
  check_day: Int,
  version: Int = 1,
  votes: Map<Int, Bool> = Map(),
  earlier_votes: Map<Int, Bool> = Map(),  // Each person's latest.
  is_locked: Bool = false,
  is_withdrawn: Bool = false,
  figures: List<Int> = [],
  chased_on: Int? = none,
}

fn Case.last_day_for_changes(self) -> Int { @first_day + min((@check_day - @first_day) / 4, 7) }

fn Case.last_day_for_ratings(self) -> Int { @first_day + min((@check_day - @first_day) / 2, 30) }

fn Case.allows(self, action: Action, person: Int, role: Role, today: Int) -> Bool {
  (is_open, is_due) = (not @is_locked and not @is_withdrawn, today >= @check_day)
  is_other_chair = role == :chair and person != @author
  match action {
    :revise | :withdraw =>
      person == @author and role != :chair and is_open and today <= @last_day_for_changes()
    :rate => person != @author and role != :adviser and is_open and today <= @last_day_for_ratings()
    :lock => is_other_chair
      and is_open
      and @votes.size >= if today <= @last_day_for_ratings() { 2 } else { 1 }
    :enter_result => is_other_chair and @is_locked and is_due and @figures.is_empty()
    :correct_result => is_other_chair and not @figures.is_empty()
    :chase =>
      is_other_chair and is_open and today <= @last_day_for_ratings() and @chased_on != today
  }
}

fn Case.status(self, today: Int) -> Status {
  if @is_withdrawn { return :withdrawn }
  if not @figures.is_empty() { return :judged }
  if @is_locked {
    return if today < @check_day { :locked } else { :due }
  }

  if today <= @last_day_for_ratings() { :open } else if @votes.size > 0 { :closed } else { :lapsed }
}

// Every target is 8.
fn Case.verdict(self) -> Verdict? {
  actual = try @figures.last()
  is_met = actual == 8 or (actual > 8) == (@direction == :at_least)
  if @votes.count((_, approves) => approves) * 2 > @votes.size {
    if is_met { :sound_and_successful } else { :sound_but_unlucky }
  } else {
    if is_met { :weak_but_lucky } else { :weak_and_failed }
  }
}

// ## Taking steps in both

data Member { client: TestClient, id: Text, role: Role }
data World { members: List<Member>, cases: List<Case> = [], today: Int = 1 }

// Person 4 stays chair, so that someone can always change the others' roles.
const first_chair = 4

fn new_world() -> World {
  team = open_office()
  World {
    members: [
      Member { client: team.ann, id: id_of(team.chair, "ann"), role: :adviser },
      Member { client: team.bo, id: id_of(team.chair, "bo"), role: :adviser },
      Member { client: team.cy, id: id_of(team.chair, "cy"), role: :committee },
      Member { client: team.di, id: id_of(team.chair, "di"), role: :committee },
      Member { client: team.chair, id: id_of(team.chair, "chair"), role: :chair },
    ],
  }
}

fn Case.proposal(self) -> Proposal {
  var proposal = office.proposal("Version {@version}", "2027-03-{@check_day.zero_pad(2)}")
  proposal.target.direction = @direction
  proposal
}

fn World.yet_to_rate(self, case: Case) -> List<Int> {
  [0, 1, 2, 3, 4].filter(
    it => case.allows(:rate, it, @members[it].role, @today) and not case.votes.has(it)
  )
}

fn World.write(edit self, author: Int, direction: Direction, days_ahead: Int) {
  case = Case { id: "", author, direction, first_day: @today, check_day: @today + days_ahead }
  reply = @members[author].client.post_call(Server.recommendations.write(case.proposal()))
  expected = if @members[author].role == :chair { 403 } else if days_ahead == 0 { 400 } else { 200 }
  expect reply.status() == expected
  if expected == 200 { @cases.push(Case { ..case, id: reply.text_at("") }) }
}

// `choice` is 0, 1 or 2, and picks the vote, the figure or the new check date.
fn World.attempt(edit self, person: Int, action: Action, index: Int, choice: Int) {
  Member { client, id: _, role } = copy @members[person]
  case = copy @cases[index]
  var next = copy case
  (id, version) = (case.id, Seen.of(case.version))
  figure = Figure(Amount.units((7 + choice) * 10_000))
  reply = match action {
    :revise => {
      next = Case {
        ..case,
        version: case.version + 1,
        check_day: @today + [1, 3, 7][choice],
        votes: Map(),
      }

      for rater, approves in case.votes { next.earlier_votes[rater] = approves }
      client.post_call(Server.recommendations.revise(id, Edit.of(case.proposal(), next.proposal())))
    }
    :withdraw => {
      next.is_withdrawn = true
      client.post_call(Server.recommendations.withdraw(id, version, "No longer."))
    }
    :rate => {
      next.votes[person] = choice > 0
      client.post_call(Server.rating.rate(id, version, if choice > 0 { :sound } else { :weak }, ""))
    }
    :lock => {
      next.is_locked = true
      client.post_call(Server.chairing.lock(id, version))
    }
    :chase => {
      next.chased_on = @today
      client.post_call(Server.chairing.chase(id))
    }
    :enter_result => {
      next.figures.push(7 + choice)
      client.post_call(Server.chairing.enter_result(id, figure, ""))
    }
    :correct_result => {
      next.figures.push(7 + choice)
      client.post_call(
        Server.chairing.correct_result(id, Seen.of(Int(case.figures.size)), figure, "Typo.")
      )
    }
  }

  expected = if role == :adviser and person != case.author {
    404
  } else if not case.allows(action, person, role, @today) {
    403
  } else if action == :chase and @yet_to_rate(case).all(it => it == person) {
    403
  } else if action == :revise and next.last_day_for_changes() < @today {
    400
  } else if action == :correct_result and case.figures.last() == 7 + choice {
    400
  } else {
    200
  }

  expect reply.status() == expected
  if expected == 200 { @cases[index] = next }
}

fn World.set_role(edit self, person: Int, role: Role) {
  @members[first_chair].client.send(Server.people.set_role(@members[person].id, role))
  @members[person].role = role
}

// ## Comparing them

fn World.check_screens(self, person: Int) {
  Member { client, id: _, role } = @members[person]
  seen = @cases.filter(it => role != :adviser or it.author == person)
  expect client.send(Server.journal.entries()).map(it => (it.id, it.status, it.verdict))
    == seen.map(it => (it.id, it.status(@today), it.verdict()))
  for case in seen {
    shown = details(client, case.id)
    expect shown.verdict == case.verdict() and shown.results.size == case.figures.size
    expect client.send(Server.reading.revisions(case.id, none)).map(it => Text(it.before.title))
      == List.filled_by(min(case.version - 1, 10), i => "Version {case.version - 1 - i}")
    expect shown.actions == Action.all.filter(it => case.allows(it, person, role, @today))
    expect Int(shown.last_days.changes.day) == case.last_day_for_changes()
      and Int(shown.last_days.ratings.day) == case.last_day_for_ratings()
    expect shown.ratings.mine_before_revision.map(it => it.opinion == :sound)
      == case.earlier_votes.get(person)
    expect shown.ratings.raters.size == case.votes.size
    for rater, approves in case.votes {
      listed = shown.ratings.raters.first_where(it => it.id == @members[rater].id)
        else panic("a rater is missing")
      expect listed.rating.map(it => it.opinion == :sound)
        == if case.is_locked or rater == person { some(approves) } else { none }
    }
  }
}

fn World.check_pattern(self, person: Int) {
  own = @cases.filter(it => it.author == person)
  record = @members[person].client.send(Server.patterns.adviser(@members[person].id))
  judged = own.filter(it => it.verdict() is not none).sorted_by(it => it.check_day)
  expect record.decisions.map(it => (it.id, some(it.verdict)))
    == judged.map(it => (it.id, it.verdict()))
  expect record.withdrawn == own.count(it => it.is_withdrawn)
  expect record.lapsed == own.count(it => it.status(@today) == :lapsed)
  expect record.in_progress
    == own.count(it => it.status(@today) is :open | :closed | :locked | :due)
  expect @members[first_chair].client.send(Server.patterns.everyone()).has(record) == (own.size > 0)
}

test "the server agrees with a plain model of the office" (seed: u16) with scenarios {
  set_time_limit(5m)
  play(() => {
    var world = new_world(), dice = random.new(seed)
    for _ in 0..5 {
      for _ in 0..3 {
        world.write(dice.below(5), Direction.all[dice.below(2)], [0, 1, 2, 4, 8][dice.below(5)])
      }

      for index in 0..world.cases.size {
        for _ in 0..3 {
          world.attempt(dice.below(5), Action.all[dice.below(7)], index, dice.below(3))
        }

        // Left to chance, few would be revised, or get as far as a verdict.
        if dice.below(3) == 0 {
          world.attempt(world.cases[index].author, :revise, index, dice.below(3))
        }

        for _ in 0..dice.below(5) { world.attempt(dice.below(5), :rate, index, dice.below(3)) }
        for action in [Action.chase, :lock, :enter_result, :correct_result] {
          if dice.below(2) == 0 { world.attempt(first_chair, action, index, dice.below(3)) }
        }
      }

      world.set_role(dice.below(first_chair), Role.all[dice.below(3)])
      if dice.below(4) == 0 {
        kill()
        start([])
      }

      world.today += 1
      go_to("2027-03-{world.today.zero_pad(2)}")
      for person in 0..5 {
        world.check_screens(person)
        world.check_pattern(person)
      }
    }
  })
}
