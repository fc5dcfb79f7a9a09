import calls { Seen }
import server/access_test { Customer }
import server/scenarios { TestClient, anonymous, checkpoint, move_clock }
import server/two_worlds
import ../share/singapore
import ./account { signed_in }
import ./main { play }
import ./office { correct_result, enter_result, lock, open_office, proposal, rate, revise, write }
import ./rating
import ./people { id_of, invited }
import ./recommendations

// This fails if an adviser can see or change what's another's, or use what's only for the committee
// or the chair. It finds each export by itself.
test "each route keeps advisers apart" with scenarios {
  set_time_limit(5m)
  access_test.run(play, set_up_users, [:shared("/_calls/reset/*")])
}

// This is called for each of two advisers, on one server.
fn set_up_users(name: Str) -> Customer {
  ((adviser, _), (signed_out, _)) = (invited(name), invited("old-{name}"))
  expect signed_out.post("/_calls/sign_out", "").status() == 204

  // The committee serves every adviser, so its names mustn't look like this one's data.
  (chair, (member, _)) = (signed_in("chair"), invited("member-{name.size}", :committee))
  (leaver, leaver_id) = invited("left-{name.size}", :committee)
  take_through_every_step(name, adviser, member, chair)
  chair.send(Server.people.invite("asked-{name}", "asked-{name}@example.com", :adviser))
  chair.send(Server.people.withdraw(id_of(chair, "asked-{name}")))
  Customer {
    people: [adviser],
    staff: [copy chair, copy member],  // They may see every adviser's work.
    staff_only: [
      "/_calls/people/*", "/_calls/rating/rate", "/_calls/chairing/*", "/_calls/patterns/everyone",
    ],
    refused: [(signed_out, "/_calls/account/me"), (member, "/_calls/people/* /_calls/chairing/*")],
    leavers: [(leaver, chair.new_call(Server.people.set_disabled(leaver_id, true)))],
  }
}

// This gives the test a request that works for each route. It leaves one recommendation judged, and
// another open.
fn take_through_every_step(name: Str, adviser: TestClient, member: TestClient, chair: TestClient) {
  now = Moment.checked_from_ms(checkpoint().at) else panic("that's a time")
  judged = write(adviser, "Sell {name}", "{singapore.date(now + 24h)}")
  rate(member, judged, :sound)
  lock(chair, judged)
  move_clock(24h)
  enter_result(chair, judged, 9)
  correct_result(chair, judged, 7)

  open = write(adviser, "Buy {name}", "2028-01-01")
  revise(adviser, open, proposal("Buy more {name}", "2028-01-01"))
  rate(member, open, :sound, version: 2)
}

// Each test below plays a scene twice, changing only a secret, and fails if any route then sends an
// outsider something different.

test "only the chair can tell what someone's email address is" with scenarios {
  set_time_limit(5m)
  two_worlds.run(play, worlds => {
    (chair, (bo, _)) = (signed_in("chair"), invited("bo", :committee))
    _ = worlds.secretly_either(
      owner: chair,
      outsiders: [bo, anonymous()],
      () => chair.post_call(Server.people.invite("Ann", "ann@example.com", :adviser)),
      () => chair.post_call(Server.people.invite("Ann", "amy@example.com", :adviser)),
    )
  })
}

test "before the lock, nobody else can tell how someone rated" with scenarios {
  set_time_limit(5m)
  two_worlds.run(play, worlds => {
    office = open_office()
    id = write(office.ann)
    rate(office.di, id, :sound)
    _ = worlds.secretly_either(
      owner: office.cy,
      outsiders: [office.ann, office.di, office.chair],
      () => office.cy.post_call(Server.rating.rate(id, Seen.of(1), :sound, "Convincing")),
      () => office.cy.post_call(Server.rating.rate(id, Seen.of(1), :weak, "Wishful")),
    )
  })
}

test "an adviser can't tell what another has recommended" with scenarios {
  set_time_limit(5m)
  two_worlds.run(play, worlds => {
    office = open_office()
    _ = write(office.bo)
    _ = worlds.secretly(
      owner: office.ann,
      outsiders: [office.bo, anonymous()],
      () => office.ann.post_call(Server.recommendations.write(proposal("Sell gold"))),
    )
  })
}
