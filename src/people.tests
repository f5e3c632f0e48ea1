import test_tabs { open_tab }
import server/scenarios { TestClient, anonymous, checkpoint, kill, start }
import ./helpers/users { can_accept, id_of, invited, mailed_code, send_invitation, signed_in }
import ./main { play }
import ./people
import ./reset

test "an admin invites someone as staff, demotes them, and disables them"
    with scenarios, test_tabs {
  play(() => {
    (office, since) = (signed_in("admin").open_tab("/account"), checkpoint())
    office.click("People")
    office.type("Their name", "ann")
    office.type("Their email", "ann@example.com")
    office.type("Their role", "volunteer")
    office.click("Invite")
    anonymous().send(Server.reset.set_password(mailed_code("ann", since), "a-password"))

    ann = signed_in("ann")
    expect ann.send(Server.people.list()).size == 2
    office.click("Make ann@example.com asker")
    expect ann.send(Server.people.list()) fails e and e.kind is :forbidden
    office.click("Disable ann@example.com")
    expect ann.send(Server.people.list()) fails e and e.kind is :signed_out
  })
}

test "staff can't give a role, or change their equals or an admin" with scenarios {
  play(() => {
    ((ann, _), _) = (invited("ann", :volunteer), invited("bo", :volunteer))
    inviting = Server.people.invite("cy", "cy@example.com", :volunteer)
    expect ann.send(inviting) fails e and e.kind is :forbidden
    for person in ann.send(Server.people.list()) {
      expect ann.send(Server.people.set_disabled(person.id, true)) fails e and e.kind is :forbidden
    }
  })
}

test "an admin can disable another, even the first, but not themselves" with scenarios {
  play(() => {
    ((ann, ann_id), first) = (invited("ann", :admin), signed_in("admin"))
    ann.send(Server.people.set_disabled(id_of(ann, "admin"), true))
    expect first.send(Server.people.list()) fails e and e.kind is :signed_out
    expect ann.send(Server.people.set_disabled(ann_id, true)) fails e and e.kind is :forbidden
  })
}

// ## Invitations that haven't been accepted

fn names_listed(staff: TestClient) -> List<Text> {
  staff.send(Server.people.list()).map(it => it.name)
}

test "disabling or demoting an admin withdraws their invitations, for good" with scenarios {
  play(() => {
    ((bea, bea_id), first) = (invited("bea", :admin), signed_in("admin"))
    cys_link = send_invitation(bea, "cy", :admin)
    expect can_accept(send_invitation(bea, "di", :volunteer))
    eds_link = send_invitation(first, "ed", :volunteer)
    if each(false, true) {
      kill()
      start([])
    }

    (removing, restoring) = each(
      (Server.people.set_disabled(bea_id, true), Server.people.set_disabled(bea_id, false)),
      (Server.people.set_role(bea_id, :volunteer), Server.people.set_role(bea_id, :admin)),
    )
    first.send(removing)
    expect not can_accept(cys_link) and names_listed(first) == ["Admin", "bea", "di", "ed"]
    expect signed_in("di").send(Server.account.me()).is_volunteer and can_accept(eds_link)

    first.send(restoring)
    expect not can_accept(cys_link) and can_accept(send_invitation(first, "cy", :admin))
  })
}

test "an invitation belongs to whoever last sent it or set its role" with scenarios {
  play(() => {
    ((vi, _), (bea, bea_id)) = (invited("vi", :volunteer), invited("bea", :admin))
    (flos_link, _) = (send_invitation(vi, "flo", :asker), send_invitation(bea, "gus", :volunteer))
    bea.send(Server.people.set_role(id_of(bea, "flo"), :admin))
    first = signed_in("admin")
    gus_link = send_invitation(first, "gus", :volunteer)
    first.send(Server.people.set_disabled(bea_id, true))
    expect not can_accept(flos_link) and can_accept(gus_link)
  })
}

test "an invitation that's disabled goes with its sender too" with scenarios {
  play(() => {
    ((bea, bea_id), first) = (invited("bea", :admin), signed_in("admin"))
    _ = send_invitation(bea, "cy", :admin)
    for id in [id_of(first, "cy"), bea_id] { first.send(Server.people.set_disabled(id, true)) }
    expect names_listed(first) == ["Admin", "bea"]
  })
}
