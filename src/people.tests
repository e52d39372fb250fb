import test_tabs { css }
import server/scenarios { TestClient, anonymous, becomes_true, checkpoint, wait }
import ./account { joined, mailed_code, signed_in }
import ./main { play }
import ./people
import ./reset
import ./roles { Role }
import ./picks

// Returns someone whom the admin has invited, and their account's id.
pub fn invited(name: Str, role: Role = :crew) -> (TestClient, Text) {
  (admin, since) = (signed_in("admin"), checkpoint())
  admin.send(Server.people.invite(name, "{name}@example.com", role))
  anonymous().send(Server.reset.set_password(mailed_code(name, since), "a-password"))
  (signed_in(name), id_of(admin, name))
}

pub fn id_of(staff: TestClient, name: Str) -> Text {
  everyone = staff.send(Server.people.list())
  copy (everyone.first_where(it => it.email == "{name}@example.com") else panic("not listed")).id
}

test "an admin invites someone as a lead, demotes them, and disables them"
    with scenarios, test_tabs {
  play(() => {
    (office, since) = (signed_in("admin").open_tab("/"), checkpoint())
    office.click("Crew")
    office.click("Invite someone")
    office.type("Their name", "ann")
    office.type("Their email", "ann@example.com")
    office.type("Their role", "Logistics lead")
    office.click("Invite")
    anonymous().send(Server.reset.set_password(mailed_code("ann", since), "a-password"))

    ann = signed_in("ann")
    expect ann.send(Server.people.list()).size == 2
    wait(3s)
    office.click("Change ann")
    office.click("Make crew")
    expect ann.send(Server.people.list()) fails e and e.kind is :forbidden
    office.click("Change ann")
    office.click("Disable their account")
    office.click("Disable")
    expect ann.send(Server.people.list()) fails e and e.kind is :signed_out
  })
}

test "a lead can't give a role, or change their equals or an admin" with scenarios {
  play(() => {
    ((ann, _), _) = (invited("ann", :lead), invited("bo", :lead))
    inviting = Server.people.invite("cy", "cy@example.com", :lead)
    expect ann.send(inviting) fails e and e.kind is :forbidden
    for person in ann.send(Server.people.list()) {
      expect ann.send(Server.people.set_disabled(person.id, true)) fails e and e.kind is :forbidden
    }
  })
}

test "an admin can disable another, even the first, but not themselves" with scenarios {
  play(() => {
    ((ann, ann_id), first) = (invited("ann", :admin), signed_in("admin"))
    ann.send(Server.people.set_disabled(id_of(ann, "admin"), true))
    expect first.send(Server.people.list()) fails e and e.kind is :signed_out
    expect ann.send(Server.people.set_disabled(ann_id, true)) fails e and e.kind is :forbidden
  })
}

test "a newcomer sees nothing until a lead lets them in" with scenarios, test_tabs {
  play(() => {
    (lead, _) = invited("dana", :lead)
    newcomer = joined("bo").open_tab("/")
    expect newcomer.has_text(css("main"), "Ask your logistics lead to let you in.")
    tab = lead.open_tab("/")
    tab.click(css(".waiting-count", text: "1 waiting"))
    tab.click("Let bo in")
    expect becomes_true(3s, () => tab.count(css(".waiting-count")) == 0)
    expect becomes_true(15s, () => newcomer.is_visible("Tonight's dinner"))
  })
}

test "a lead turns a stranger away, and takes someone off the road" with scenarios, test_tabs {
  play(() => {
    ((lead, _), (ann, _), stranger) = (invited("dana", :lead), invited("ann"), joined("mal"))
    tab = lead.open_tab("/people")
    expect tab.texts(css("table strong")) == ["Admin", "ann", "dana"]
    expect tab.is_visible("Change ann") and not tab.is_visible("Change Admin")

    tab.click("Turn mal away")
    expect stranger.send(Server.account.me()) fails e and e.kind is :signed_out
    tab.click("ann is on the road")
    expect not ann.send(Server.picks.mine()).is_on_road
    expect not tab.is_checked("ann is on the road") and tab.is_checked("dana is on the road")
  })
}

test "the crew is whoever has been let in or invited, and hasn't left" with scenarios {
  play(() => {
    (admin, (_, ann_id), _) = (signed_in("admin"), invited("ann"), joined("bo"))
    admin.send(Server.people.invite("cy", "cy@example.com", :crew))
    expect crew_names(admin) == ["Admin", "ann", "cy"]

    admin.send(Server.people.let_in(id_of(admin, "bo")))
    admin.send(Server.people.withdraw(id_of(admin, "cy")))
    admin.send(Server.people.set_disabled(ann_id, true))
    expect crew_names(admin) == ["Admin", "bo"]

    admin.send(Server.people.set_disabled(ann_id, false))
    admin.send(Server.people.set_role(id_of(admin, "bo"), :waiting))
    expect crew_names(admin) == ["Admin", "ann"]
  })
}

test "a screen that's behind can't let in or turn away someone who is now a lead" with scenarios {
  play(() => {
    (dana, dana_id) = invited("dana", :lead)
    signed_in("admin").send(Server.people.let_in(dana_id))
    expect signed_in("admin").send(Server.people.turn_away(dana_id)) fails e
      and e.message == "They have already been let in."
    expect dana.send(Server.account.me()).role == :lead
  })
}

test "a screen that's behind can't let in someone who has been turned away" with scenarios {
  play(() => {
    (admin, _) = (signed_in("admin"), joined("bo"))
    admin.send(Server.people.turn_away(id_of(admin, "bo")))
    expect admin.send(Server.people.let_in(id_of(admin, "bo"))) fails e
      and e.message == "Their account has been disabled. Enable it first."
    admin.send(Server.people.set_disabled(id_of(admin, "bo"), false))
    expect admin.send(Server.people.waiting_count()) == 1
  })
}

fn crew_names(lead: TestClient) -> List<Text> {
  on_crew = lead.send(Server.people.list()).filter(person => person.is_on_road is not none)
  on_crew.map(person => copy person.name).sorted()
}
