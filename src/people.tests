import test_tabs { css }
import server/scenarios { TestClient, anonymous, checkpoint }
import ./account { mailed_code, signed_in }
import ./main { play }
import ./people
import ./reset
import ./roles { Role }

// Returns someone whom the head coach has invited, and their account's id.
pub fn invited(name: Str, role: Role = :member) -> (TestClient, Text) {
  (admin, since) = (signed_in("admin"), checkpoint())
  admin.send(Server.people.invite(name, "{name.lower_ascii()}@example.com", role))
  anonymous().send(Server.reset.set_password(mailed_code(name, since), "a-password"))
  (signed_in(name), id_of(admin, name))
}

fn id_of(staff: TestClient, name: Str) -> Text {
  everyone = staff.send(Server.people.list())
  copy (everyone.first_where(it => it.email == "{name.lower_ascii()}@example.com")
    else panic("not listed")).id
}

test "a head coach invites someone as a coach, demotes them, and disables them"
    with scenarios, test_tabs {
  play(() => {
    (office, since) = (signed_in("admin").open_tab("/account"), checkpoint())
    office.click("People")
    office.type("Their name", "ann")
    office.type("Their email", "ann@example.com")
    office.type("Their role", "coach")
    office.click("Invite")
    anonymous().send(Server.reset.set_password(mailed_code("ann", since), "a-password"))

    ann = signed_in("ann")
    expect ann.send(Server.people.list()).size == 2
    office.click("Change ann@example.com")
    office.click("Make member")
    expect ann.send(Server.people.list()) fails e and e.kind is :forbidden
    office.click("Change ann@example.com")
    office.click("Disable")
    expect office.texts(css("tbody td"))[..4] == ["ann", "ann@example.com", "Member", "Disabled"]
    expect ann.send(Server.people.list()) fails e and e.kind is :signed_out
  })
}

test "a coach can't give a role, or change another coach or a head coach" with scenarios {
  play(() => {
    ((ann, _), _) = (invited("ann", :coach), invited("bo", :coach))
    inviting = Server.people.invite("cy", "cy@example.com", :coach)
    expect ann.send(inviting) fails e and e.kind is :forbidden
    for person in ann.send(Server.people.list()) {
      expect ann.send(Server.people.set_disabled(person.id, true)) fails e and e.kind is :forbidden
    }
  })
}

test "People offers to change those of a lower rank, and to a head coach the other head coaches"
    with scenarios {
  play(() => {
    (ann, bo) = (invited("ann", :head_coach).0, invited("bo", :coach).0)
    _ = (invited("cy", :coach), invited("di"))
    expect changeable_by(ann) == ["Head coach", "bo", "cy", "di"]
    expect changeable_by(bo) == ["di"]
    expect ann.send(Server.account.is_head_coach()) and not bo.send(Server.account.is_head_coach())
  })
}

fn changeable_by(staff: TestClient) -> List<Text> {
  staff.send(Server.people.list()).filter(it => it.may_change).map(it => it.name).sorted()
}

test "a head coach can disable another, even the first, but not themselves" with scenarios {
  play(() => {
    ((ann, ann_id), first) = (invited("ann", :head_coach), signed_in("admin"))
    ann.send(Server.people.set_disabled(id_of(ann, "admin"), true))
    expect first.send(Server.people.list()) fails e and e.kind is :signed_out
    expect ann.send(Server.people.set_disabled(ann_id, true)) fails e and e.kind is :forbidden
  })
}
