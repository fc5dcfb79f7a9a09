import server/scenarios { anonymous, kill, start }
import ./people { invited }
import ./main { play }
import ./office { proposal }

test "a recommendation is saved once, even if it's sent again after a crash" with scenarios {
  play(() => {
    ann = invited("ann").0
    same_call = ann.with_header("idempotency-key", "k1")
    id = same_call.send(Server.recommendations.write(proposal()))
    kill()
    start([])
    expect same_call.send(Server.recommendations.write(proposal())) == id
    expect ann.send(Server.recommendations.titles()) == ["Buy Singapore REITs"]
    expect anonymous().send(Server.recommendations.titles()) fails e and e.kind is :signed_out
  })
}

test "the check date has to be after today" with scenarios {
  play(() => {
    ann = invited("ann").0
    for day in ["2026-12-31", "2027-03-01"] {
      expect ann.send(Server.recommendations.write(proposal(check_on: day))) fails e
        and e.message == "Choose a check date after today."
    }

    _ = ann.send(Server.recommendations.write(proposal(check_on: "2027-03-02")))
  })
}
