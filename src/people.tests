import test_tabs { open_tab }
import server/scenarios { TestClient, anonymous, becomes_true, checkpoint }
import ./account { join_by_form, mailed_code, signed_in }
import ./main { play }
import ./people
import ./reset
import ./roles { Role }

// Returns someone whom the first facilitator has invited, and their account's id.
pub fn invited(name: Str, role: Role = :speaker) -> (TestClient, Text) {
  (admin, since) = (signed_in("admin"), checkpoint())
  admin.send(Server.people.invite(name, "{name}@example.com", role))
  anonymous().send(Server.reset.set_password(mailed_code(name, since), "a-password"))
  (signed_in(name), id_of(admin, name))
}

fn id_of(staff: TestClient, name: Str) -> Text {
  everyone = staff.send(Server.people.list())
  copy (everyone.first_where(it => it.email == "{name}@example.com") else panic("not listed")).id
}

test "someone who joins waits until a facilitator lets them in" with scenarios, test_tabs {
  play(() => {
    tab = open_tab("/")
    join_by_form(tab, "ann")
    expect tab.is_visible("You're on the list")
    office = signed_in("admin").open_tab("/")
    office.click("1 person is waiting to be let in")
    office.click("Let in ann@example.com")
    expect becomes_true(30s, () => tab.is_visible("No rounds yet"))
  })
}

test "a facilitator invites someone to the committee, demotes them, and disables them"
    with scenarios, test_tabs {
  play(() => {
    (office, since) = (signed_in("admin").open_tab("/"), checkpoint())
    office.click("People")
    office.type("Their name", "ann")
    office.type("Their email", "ann@example.com")
    office.type("Their role", "Committee member")
    office.click("Invite")
    anonymous().send(Server.reset.set_password(mailed_code("ann", since), "a-password"))

    ann = signed_in("ann")
    expect ann.send(Server.account.me()).allowed == [:take_part, :draft_alphabets]
    office.click("Change ann@example.com")
    office.click("Make speaker")
    expect ann.send(Server.account.me()).allowed == [:take_part]
    office.click("Change ann@example.com")
    office.click("Disable")
    expect ann.send(Server.account.me()) fails e and e.kind is :signed_out
  })
}

test "nobody but a facilitator gives out roles" with scenarios {
  play(() => {
    (ann, id) = invited("ann", each(Role.waiting, Role.speaker, Role.committee))
    expect ann.send(Server.people.set_role(id, :facilitator)) fails e and e.kind is :forbidden
    inviting = Server.people.invite("cy", "cy@example.com", :speaker)
    expect ann.send(inviting) fails e and e.kind is :forbidden
  })
}

test "a facilitator can disable another, even the first, but not themselves" with scenarios {
  play(() => {
    ((ann, ann_id), first) = (invited("ann", :facilitator), signed_in("admin"))
    ann.send(Server.people.set_disabled(id_of(ann, "admin"), true))
    expect first.send(Server.people.list()) fails e and e.kind is :signed_out
    expect ann.send(Server.people.set_disabled(ann_id, true)) fails e and e.kind is :forbidden
  })
}
