import server/access_test { Customer }
import server/scenarios { anonymous }
import server/two_worlds
import ./account { signed_in }
import ./main { play }
import ./office { proposal, revise, write }
import ./people { id_of, invited }

// This fails if an adviser can see or change what's another's, or use what's only for the committee
// or the chair. It finds each export by itself.
test "each route keeps advisers apart" with scenarios {
  set_time_limit(5m)
  access_test.run(play, set_up_users, [:shared("/_calls/reset/*")])
}

// This is called for each of two advisers, on one server.
fn set_up_users(name: Str) -> Customer {
  ((adviser, _), (signed_out, _)) = (invited(name), invited("old-{name}"))
  expect signed_out.post("/_calls/sign_out", "").status() == 204
  (chair, (member, _)) = (signed_in("chair"), invited("member-{name}", :committee))
  (leaver, leaver_id) = invited("left-{name}", :committee)
  chair.send(Server.people.invite("asked-{name}", "asked-{name}@example.com", :adviser))
  chair.send(Server.people.withdraw(id_of(chair, "asked-{name}")))
  id = write(adviser, "Buy {name}")
  revise(adviser, id, proposal("Buy more {name}"))
  Customer {
    people: [adviser],
    staff: [copy chair, copy member],  // They may see every adviser's work.
    staff_only: ["/_calls/people/*"],
    refused: [(signed_out, "/_calls/account/me"), (member, "/_calls/people/*")],
    leavers: [(leaver, chair.new_call(Server.people.set_disabled(leaver_id, true)))],
  }
}

// Each test below plays a scene twice, changing only a secret, and fails if any route then sends an
// outsider something different.

test "only the chair can tell what someone's email address is" with scenarios {
  set_time_limit(5m)
  two_worlds.run(play, worlds => {
    (chair, (bo, _)) = (signed_in("chair"), invited("bo", :committee))
    _ = worlds.secretly_either(
      owner: chair,
      outsiders: [bo, anonymous()],
      () => chair.post_call(Server.people.invite("Ann", "ann@example.com", :adviser)),
      () => chair.post_call(Server.people.invite("Ann", "amy@example.com", :adviser)),
    )
  })
}
