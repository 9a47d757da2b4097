import test_tabs { css }
import server/scenarios { anonymous, checkpoint }
import ./main { play }
import ./reset
import ./roles { Role }
import ./scenes { id_of, invited, mailed_code, signed_in }

test "an admin invites someone as a steward, demotes them, and disables them"
    with scenarios, test_tabs {
  play(() => {
    (office, since) = (signed_in("admin").open_tab("/settings"), checkpoint())
    office.click("Accounts")
    office.type("Their name", "ann")
    office.type("Their email", "ann@example.com")
    office.type("Their role", "steward")
    office.click("Invite")
    anonymous().send(Server.reset.set_password(mailed_code("ann", since), "a-password"))

    ann = signed_in("ann")
    expect ann.send(Server.people.list()).size == 2
    office.click("Change ann@example.com")
    office.click("Make member")
    expect ann.send(Server.people.list()) fails e and e.kind is :forbidden
    office.click("Change ann@example.com")
    office.click("Disable")
    expect ann.send(Server.people.list()) fails e and e.kind is :signed_out
  })
}

test "a steward can't give a role, or change their equals or an admin" with scenarios {
  play(() => {
    ((ann, _), _) = (invited("ann", :steward), invited("bo", :steward))
    inviting = Server.people.invite("cy", "cy@example.com", :steward)
    expect ann.send(inviting) fails e and e.kind is :forbidden
    for person in ann.send(Server.people.list()) {
      expect ann.send(Server.people.set_disabled(person.id, true)) fails e and e.kind is :forbidden
    }
  })
}

test "an admin can disable another, even the first, but not themselves" with scenarios {
  play(() => {
    ((ann, ann_id), first) = (invited("ann", :admin), signed_in("admin"))
    ann.send(Server.people.set_disabled(id_of(ann, "admin"), true))
    expect first.send(Server.people.list()) fails e and e.kind is :signed_out
    expect ann.send(Server.people.set_disabled(ann_id, true)) fails e and e.kind is :forbidden
  })
}

test "inviting a steward again from Housemates leaves them a steward" with scenarios, test_tabs {
  play(() => {
    admin = signed_in("admin")
    admin.send(Server.people.invite("ann", "ann@example.com", :steward))
    tab = admin.open_tab("/housemates")
    tab.type("Their name", "ann")
    tab.type("Their email", "ann@example.com")
    tab.click("Invite")
    expect tab.is_visible("The invitation is on its way.")
    expect admin.send(Server.people.list()).map(it => it.role) == [:admin, :steward]
  })
}

test "an invitation gives the role that its form shows, and otherwise changes none"
    with scenarios, test_tabs {
  set_time_limit(2m)
  play(() => {
    admin = signed_in("admin")
    earlier: Role? = each(none, some(Role.member), some(Role.steward), some(Role.admin))
    if earlier is some(role) {
      admin.send(Server.people.invite("ann", "ann@example.com", role))
    }

    tab = admin.open_tab(each("/housemates", "/people"))
    tab.type("Their name", "ann")
    tab.type("Their email", "ann@example.com")
    var expected = earlier else Role.member
    if tab.count(css("select")) > 0 {
      expected = each(Role.member, Role.steward, Role.admin)
      tab.type("Their role", expected.name)
    }

    tab.click("Invite")
    expect tab.is_visible("The invitation is on its way.")
    expect admin.send(Server.people.list()).map(it => it.role) == [:admin, expected]
  })
}
