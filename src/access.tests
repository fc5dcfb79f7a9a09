import calls { Edit, Seen }
import server/access_test { Customer }
import server/request_search
import server/scenarios { TestClient, anonymous, checkpoint, move_clock, wait }
import server/two_worlds
import ../share/singapore
import ./main { play }
import ./office {
  Office, approve, clock, correct_result, details, enter_result, go_to, id_of, invited, lock,
  open_office, proposal, rate, rate_and_lock, revise, signed_in, withdraw, write,
}
import ./rating
import ./recommendations
import ./chairing
import ./search { Wanted }
import ./account
import ./people

// This fails if an adviser can see or change what's another's, or use what's only for the committee
// or the chair. It finds each export by itself. It can't see a leak by `yet_to_rate`, whose reply
// has only the committee's names, so rating.tests and the tests of secrets below cover that.
test "each route keeps advisers apart" with scenarios {
  set_time_limit(5m)
  access_test.run(play, set_up_users, [:shared("/_calls/reset/*")])
}

test "no run of requests breaks a rule or gets a 500" (seed: request_search.Seed) with scenarios {
  set_time_limit(10m)
  request_search.run(play, seed, set_up_users)
}

// This is called for each of two advisers, on one server.
fn set_up_users(name: Str) -> Customer {
  ((adviser, _), (signed_out, _)) = (invited(name), invited("old-{name}"))
  expect signed_out.post("/_calls/sign_out", "").status() == 204

  // The committee serves every adviser, so its names mustn't look like this one's data.
  (chair, (member, _)) = (signed_in("chair"), invited("member-{name.size}", :committee))
  (leaver, leaver_id) = invited("left-{name.size}", :committee)

  // Their morning mails rightly list both advisers' work, which the test would take for a leak.
  // letters.tests and model.tests say what those have in them, and that a leaver gets none.
  for reader in [chair, member, leaver] { reader.send(Server.account.set_morning_mail(false)) }
  chair.send(Server.people.invite("asked-{name}", "asked-{name}@example.com", :adviser))
  chair.send(Server.people.withdraw(id_of(chair, "asked-{name}")))
  take_through_every_step(name, adviser, member, chair)
  Customer {
    people: [adviser],
    staff: [copy chair, copy member],  // They may see every adviser's work.
    staff_only: [
      "/_calls/people/*", "/_calls/rating/rate", "/_calls/chairing/*", "/_calls/patterns/everyone",
    ],
    refused: [(signed_out, "/_calls/account/me"), (member, "/_calls/people/* /_calls/chairing/*")],
    leavers: [(leaver, chair.new_call(Server.people.set_disabled(leaver_id, true)))],
  }
}

// This gives the test a request that works for each route. It leaves one recommendation open, and
// another judged. The requests that only work once come last, so that others get to try them first.
fn take_through_every_step(name: Str, adviser: TestClient, member: TestClient, chair: TestClient) {
  open = write(adviser, "Buy {name}", "2028-01-01")
  revise(adviser, open, proposal("Buy more {name}", "2028-01-01"))
  chair.send(Server.chairing.chase(open))
  for rater in [member, chair] { rate(rater, open, :sound, version: 2) }

  judged = write(adviser, "Sell {name}", "{singapore.date(clock() + 24h)}")
  for rater in [member, chair] { rate(rater, judged, :sound) }
  lock(chair, judged)
  move_clock(24h)
  enter_result(chair, judged, 9)
  correct_result(chair, judged, 7)
  search_for(adviser, open, "peaked")
}

fn search_for(reader: TestClient, id: Str, word: Str) {
  _ = reader.send(Server.search.hits([id], [word]))
  _ = reader.send(Server.search.passages([Wanted { id, spellings: [word] }]))
}

// Each test below plays a scene twice, changing only a secret, and fails if any route then sends an
// outsider something different.

test "only the chair can tell what someone's email address is" with scenarios {
  set_time_limit(5m)
  two_worlds.run(play, worlds => {
    (chair, (bo, _)) = (signed_in("chair"), invited("bo", :committee))
    _ = worlds.secretly_either(
      owner: chair,
      outsiders: [bo, anonymous()],
      () => chair.post_call(Server.people.invite("Ann", "ann@example.com", :adviser)),
      () => chair.post_call(Server.people.invite("Ann", "amy@example.com", :adviser)),
    )
  })
}

test "only a chair can tell who has switched mail off, or what has been chased" with scenarios {
  set_time_limit(5m)
  is_chase = each(false, true)
  two_worlds.run(play, worlds => {
    team = open_office()
    id = write(team.ann)
    rate(team.cy, id, :sound)
    owner = if is_chase { team.chair } else { team.di }
    _ = worlds.secretly(owner: owner, outsiders: [team.ann, team.cy], () => {
      if is_chase { return owner.post_call(Server.chairing.chase(id)) }
      owner.post_call(Server.account.set_morning_mail(false))
    })
  })
}

// What may become of a recommendation, without Cy's rating of its first wording being opened.
type Sealed = open | withdrawn | closed | revised | revised_and_locked | revised_and_judged

test "nobody else can tell how someone rated a wording that isn't locked" with scenarios {
  set_time_limit(5m)
  fate = each(Sealed.all)
  two_worlds.run(play, worlds => {
    team = open_office()
    id = write(team.ann)
    rate(team.di, id, :sound)
    _ = worlds.secretly_either(
      owner: team.cy,
      outsiders: [team.ann, team.di, team.chair],
      () => team.cy.post_call(Server.rating.rate(id, Seen.of(1), :sound, "Convincing")),
      () => team.cy.post_call(Server.rating.rate(id, Seen.of(1), :weak, "Wishful")),
    )

    leave_sealed(team, id, fate)

    // two_worlds can't always make up a revision, so each outsider sends one that changes nothing.
    // Nor would it guess a word of the note.
    shown = details(team.ann, id).wording.proposal
    for outsider in [team.ann, team.di, team.chair] {
      _ = outsider.post_call(Server.recommendations.revise(id, Edit.of(shown, shown)))
      search_for(outsider, id, "wishful")
    }
  })
}

fn leave_sealed(team: Office, id: Str, fate: Sealed) {
  match fate {
    :open => {}
    :withdrawn => withdraw(team.ann, id)
    :closed => go_to("2027-03-03")
    :revised => revise(team.ann, id, proposal("Buy twice as much"))
    :revised_and_locked => {
      leave_sealed(team, id, :revised)
      approve(team, id, version: 2)
      lock(team.chair, id, version: 2)
    }
    :revised_and_judged => {
      leave_sealed(team, id, :revised_and_locked)
      go_to("2027-03-03")
      enter_result(team.chair, id, 9)
    }
  }
}

type Progress = written | revised | withdrawn | rated | locked | judged | corrected

test "an adviser can't tell what another has recommended, or what came of it" with scenarios {
  set_time_limit(5m)
  progress = each(Progress.all)
  two_worlds.run(play, worlds => {
    team = open_office()
    bos = write(team.bo)
    rate_and_lock(team, bos, [:weak, :weak])
    go_to("2027-03-03", -1m)
    _ = worlds.secretly(owner: team.ann, outsiders: [team.bo, anonymous()], () => {
      reply = team.ann.post_call(Server.recommendations.write(proposal("Sell gold")))
      take_as_far_as(team, reply.text_at(""), progress)
      reply
    })

    // Bo's own work goes on around the secret, in case an id or a total is shared with it.
    if progress is :judged | :corrected { enter_result(team.chair, bos, 3) }
    _ = write(team.bo, "Buy yen", "2027-04-01")
  })
}

fn take_as_far_as(team: Office, id: Str, progress: Progress) {
  match progress {
    :written => {}
    :revised => revise(team.ann, id, proposal("Sell silver"))
    :withdrawn => withdraw(team.ann, id)
    :rated => rate(team.cy, id, :sound, note: "Convincing")
    :locked => {
      take_as_far_as(team, id, :rated)
      rate(team.di, id, :sound)
      lock(team.chair, id)
    }
    :judged => {
      take_as_far_as(team, id, :locked)
      wait(1m)  // The other world waits as long, but wouldn't follow a jump of the clock.
      enter_result(team.chair, id, 9)
    }
    :corrected => {
      take_as_far_as(team, id, :judged)
      correct_result(team.chair, id, 7)
    }
  }
}
