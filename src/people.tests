import test_tabs
import server/scenarios { anonymous, checkpoint }
import ./helpers/accounts { fishmonger, id_of, invited, signed_in }
import ./helpers/emails { mailed_code }
import ./main { play }
import ./people
import ./reset

test "an owner invites someone as a fishmonger, demotes them, and disables them"
    with scenarios, test_tabs {
  play(() => {
    (office, since) = (fishmonger().open_tab("/account"), checkpoint())
    office.click("Menu")
    office.click("People")
    office.type("Their name", "ann")
    office.type("Their email", "ann@example.com")
    office.type("Their role", "fishmonger")
    office.click("Invite")
    anonymous().send(Server.reset.set_password(mailed_code("ann", since), "a-password"))

    ann = signed_in("ann")
    expect ann.send(Server.people.list()).size == 2
    office.click("Change ann@example.com")
    office.click("Make customer")
    expect ann.send(Server.people.list()) fails e and e.kind is :forbidden
    office.click("Change ann@example.com")
    office.click("Disable")
    expect ann.send(Server.people.list()) fails e and e.kind is :signed_out
  })
}

test "a fishmonger can't give a role, or change their equals or an owner" with scenarios {
  play(() => {
    ((ann, _), _) = (invited("ann", :fishmonger), invited("bo", :fishmonger))
    inviting = Server.people.invite("cy", "cy@example.com", :fishmonger)
    expect ann.send(inviting) fails e and e.kind is :forbidden
    for person in ann.send(Server.people.list()) {
      expect ann.send(Server.people.set_disabled(person.id, true)) fails e and e.kind is :forbidden
    }
  })
}

test "an owner can disable another, even the first, but not themselves" with scenarios {
  play(() => {
    ((ann, ann_id), first) = (invited("ann", :owner), fishmonger())
    ann.send(Server.people.set_disabled(id_of(ann, "admin"), true))
    expect first.send(Server.people.list()) fails e and e.kind is :signed_out
    expect ann.send(Server.people.set_disabled(ann_id, true)) fails e and e.kind is :forbidden
  })
}

test "People offers to change just the accounts that the server would let them" with scenarios {
  play(() => {
    (viewer, _) = invited("ann", each(:fishmonger, :owner))
    for role in Role.all { _ = invited(role.name, role) }
    for person in viewer.send(Server.people.list()) {
      reply = viewer.post_call(Server.people.set_disabled(person.id, true))
      expect (person.name, person.may_change) == (person.name, reply.status() == 200)
    }
  })
}

// Otherwise a fishmonger might get at someone's orders by starting their account afresh.
test "an invitation can be withdrawn, but an account can't be, or be invited again" with scenarios {
  play(() => {
    (flo, (ann, ann_id), since) = (fishmonger(), invited("ann"), checkpoint())
    expect flo.post_call(Server.people.withdraw(ann_id)).status() == 409
    expect flo.post_call(Server.people.invite("Flo", "ann@example.com", :customer)).status() == 409
    expect ann.send(Server.account.my_name()) == "ann"

    flo.send(Server.people.invite("bo", "bo@example.com", :customer))
    accepting = Server.reset.set_password(mailed_code("bo", since), "a-password")
    flo.send(Server.people.withdraw(id_of(flo, "bo")))
    expect anonymous().post_call(accepting).status() == 400
    expect flo.send(Server.people.list()).map(person => person.name).sorted() == ["Owner", "ann"]
  })
}
