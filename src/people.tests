import test_tabs { css }
import server/scenarios { TestClient, anonymous, checkpoint }
import ./main { play }
import ./office { id_of, invited, mailed_code, open_office, signed_in }
import ./people
import ./reset
import ../share/roles { Role }

test "the chair invites someone, changes their role and disables them" with scenarios, test_tabs {
  play(() => {
    (tab, since) = (signed_in("chair").open_tab("/"), checkpoint())
    tab.click("People")
    tab.click("Invite someone")
    tab.type("Their name", "ann")
    tab.type("Their email", "ann@example.com")
    tab.type("Their role", "Committee member")
    tab.click("Send invitation")
    expect tab.texts(css("tbody .badge")) == ["Invited", "Active"]
    anonymous().send(Server.reset.set_password(mailed_code("ann", since), "a-password"))

    ann = signed_in("ann")
    expect ann.send(Server.account.me()).role == :committee
    tab.click("Change ann")
    tab.click("Make adviser")
    expect ann.send(Server.account.me()).role == :adviser
    tab.click("Change ann")
    tab.click("Disable")
    expect ann.send(Server.account.me()) fails e and e.kind is :signed_out
    expect tab.texts(css("tbody .badge")) == ["Disabled", "Active"]
  })
}

test "the chair cancels an invitation, and enables someone whom they had disabled"
    with scenarios, test_tabs {
  play(() => {
    (team, since) = (open_office(), checkpoint())
    team.chair.send(Server.people.invite("ed", "ed@example.com", :committee))
    code = mailed_code("ed", since)
    tab = team.chair.open_tab("/people")
    tab.click("Change ed")
    tab.click("Cancel invitation")
    expect tab.texts(css("tbody tr > :first-child")) == ["ann", "bo", "Chair", "cy", "di"]
    expect anonymous().send(Server.reset.set_password(code, "a-password")) fails e
      and e.message == "This link has been used or has expired."

    tab.click("Change cy")
    tab.click("Disable")
    expect anonymous().send(Server.account.sign_in("cy@example.com", "a-password")) fails e
      and e.message == "That account has been disabled."
    tab.click("Change cy")
    tab.click("Enable")
    expect tab.texts(css("tbody .badge")) == List.filled(5, Text("Active"))
    expect signed_in("cy").send(Server.account.me()).name == "cy"
  })
}

test "the first chair gives themselves a name" with scenarios, test_tabs {
  play(() => {
    tab = signed_in("chair").open_tab("/people")
    tab.click("Change Chair")
    tab.click("Rename")
    tab.type("Their name", "Margaret Tan")
    tab.click("Save")
    expect tab.has_text(css(".account"), "Margaret Tan")
  })
}

test "only a chair manages people" with scenarios, test_tabs {
  play(() => {
    (ann, id) = invited("ann", each(Role.adviser, Role.committee))
    expect not ann.open_tab("/").is_visible("People")
    expect ann.send(Server.people.list()) fails e and e.kind is :forbidden
    expect ann.send(Server.people.set_role(id, :chair)) fails e and e.kind is :forbidden
    expect ann.send(Server.people.invite("cy", "cy@example.com", :adviser)) fails e
      and e.kind is :forbidden
  })
}

test "only a chair withdraws an invitation, and only before it's accepted" with scenarios {
  play(() => {
    (chair, (ann, ann_id)) =
      (signed_in("chair"), invited("ann", each(Role.adviser, Role.committee)))
    chair.send(Server.people.invite("bo", "bo@example.com", :adviser))
    expect ann.send(Server.people.withdraw(id_of(chair, "bo"))) fails e and e.kind is :forbidden
    expect chair.post_call(Server.people.withdraw(ann_id)).status() == 409
    chair.send(Server.people.withdraw(id_of(chair, "bo")))
    expect chair.send(Server.people.list()).map(it => it.name) == ["Chair", "ann"]
  })
}

test "inviting someone who has joined doesn't change their role, even the chair's own"
    with scenarios {
  play(() => {
    (chair, _) = (signed_in("chair"), invited("ann"))
    people_before = chair.send(Server.people.list())
    email = each("chair@example.com", "ann@example.com", "Ann@Example.com")
    expect chair.post_call(Server.people.invite("Someone", email, :committee)).status() == 409
    expect chair.send(Server.people.list()) == people_before
  })
}

test "a chair can disable another, even the first, but not themselves" with scenarios {
  play(() => {
    ((ann, ann_id), first) = (invited("ann", :chair), signed_in("chair"))
    ann.send(Server.people.set_disabled(id_of(ann, "chair"), true))
    expect first.send(Server.people.list()) fails e and e.kind is :signed_out
    expect ann.send(Server.people.set_disabled(ann_id, true)) fails e and e.kind is :forbidden
    expect ann.send(Server.people.set_role(ann_id, :adviser)) fails e and e.kind is :forbidden
  })
}
