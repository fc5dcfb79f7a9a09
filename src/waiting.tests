// The screen, a chase, the desk and the morning mail have to agree on who has yet to rate.
import test_tabs { css }
import server/scenarios { checkpoint, wait }
import ./inbox { chase, latest_to, live_until, mails, office_with_gold }
import ./main { play }
import ./office { approve, details, id_of, invited }
import ./people

test "the same people are awaited everywhere, by the roles that they have now"
    with scenarios, test_tabs {
  play(() => {
    (team, id, _) = office_with_gold()
    (ed, _) = invited("ed", :committee)
    approve(team, id)
    tab = team.chair.open_tab("/recommendations/{id}")
    tab.click("Lock and open the ratings")
    expect tab.has_text(css("dialog"), "Chair and ed haven't rated it yet.")
    tab.click("Cancel")
    expect details(team.chair, id).status == :open

    for name in ["ann", "bo"] {
      team.chair.send(Server.people.set_role(id_of(team.chair, name), :committee))
    }

    team.chair.send(Server.people.set_role(id_of(team.chair, "di"), :adviser))
    wait(5s)
    expect tab.texts(css(".raters li > :nth-child(2)")) == ["cy", "di", "Chair", "bo", "ed"]
    expect tab.texts(css(".raters li > :nth-child(3)"))
      == ["Sealed", "Sealed", "Not yet", "Not yet", "Not yet"]

    chased = checkpoint()
    chase(team.chair, id)
    expect mails(chased).map(it => it.to) == ["bo", "ed"]

    for person in [team.bo, ed, team.chair] {
      expect person.open_tab("/").is_visible("1 recommendation is waiting for you.")
    }

    for person in [team.ann, team.cy, team.di] {
      expect person.open_tab("/").is_visible("Nothing is waiting for you.")
    }

    expect team.chair.open_tab("/").texts(css("#to-lock small"))
      == ["ann · Check on 1 Dec 2027 · 2 ratings, 3 to come"]

    morning = checkpoint()
    live_until("2027-03-02")
    expect mails(morning).map(it => it.to) == ["bo", "chair", "ed"]
    expect mails(morning).all(it => it.subject == "1 recommendation is waiting for you")
    expect latest_to("chair", morning).lines().last()
      == "- Gold · ann · Check on 1 Dec 2027 · 2 ratings, 3 to come"
  })
}
