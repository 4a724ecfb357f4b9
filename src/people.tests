import test_tabs { css }
import server/scenarios { TestClient, anonymous, checkpoint, wait }
import ./account { mailed_code, signed_in }
import ./helpers/actions { begin_return, change_herd, change_profile, count_all }
import ./helpers/fixture { add_huanca, cooperative }
import ./helpers/readings { figures, first_return }
import ./main { play }
import ./people
import ./reset
import ./returns
import ./roles { Role }

// Returns someone whom the admin has invited, and their account's id.
pub fn invited(name: Str, role: Role = :herder) -> (TestClient, Text) {
  (admin, since) = (signed_in("admin"), checkpoint())
  admin.send(Server.people.invite(name, "{name.lower_ascii()}@example.com", role))
  anonymous().send(Server.reset.set_password(mailed_code(name, since), "a-password"))
  (signed_in(name), id_of(admin, name))
}

pub fn id_of(staff: TestClient, name: Str) -> Text {
  everyone = staff.send(Server.people.list())
  copy (everyone.first_where(it => it.email == "{name.lower_ascii()}@example.com")
    else panic("not listed")).id
}

test "an admin invites a coordinator, demotes them, and disables them" with scenarios, test_tabs {
  play(() => {
    (office, since) = (signed_in("admin").open_tab("/account"), checkpoint())
    office.click("People")
    office.type("Their name", "ann")
    office.type("Their email", "ann@example.com")
    office.type("Their role", "coordinator")
    office.click("Invite")
    anonymous().send(Server.reset.set_password(mailed_code("ann", since), "a-password"))

    ann = signed_in("ann")
    expect ann.send(Server.people.list()).size == 2
    office.click("Make ann@example.com herder")
    expect ann.send(Server.people.list()) fails e and e.kind is :forbidden
    office.click("Disable ann@example.com")
    expect ann.send(Server.people.list()) fails e and e.kind is :signed_out
  })
}

test "a coordinator can't give a role, or change their equals or an admin" with scenarios {
  play(() => {
    ((ann, _), _) = (invited("ann", :coordinator), invited("bo", :coordinator))
    inviting = Server.people.invite("cy", "cy@example.com", :coordinator)
    expect ann.send(inviting) fails e and e.kind is :forbidden
    for person in ann.send(Server.people.list()) {
      expect ann.send(Server.people.set_disabled(person.id, true)) fails e and e.kind is :forbidden
    }
  })
}

test "an admin can disable another, even the first, but not themselves" with scenarios {
  play(() => {
    ((ann, ann_id), first) = (invited("ann", :admin), signed_in("admin"))
    ann.send(Server.people.set_disabled(id_of(ann, "admin"), true))
    expect first.send(Server.people.list()) fails e and e.kind is :signed_out
    expect ann.send(Server.people.set_disabled(ann_id, true)) fails e and e.kind is :forbidden
  })
}

test "the list of people says who keeps which herd, and who has none" with scenarios, test_tabs {
  play(() => {
    coop = cooperative()
    _ = add_huanca(coop)
    change_herd(coop.julia, coop.mateo.herd_id, herd => herd.herder_id = none)
    expect coop.julia.open_tab("/people").texts(css(".people .badge")).sorted()
      == ["Admin", "Coordinator", "Keeps Condori", "Keeps Quispe", "No herd"]
  })
}

test "a return waits for a herder whose account is disabled, until it's enabled"
    with scenarios, test_tabs {
  play(() => {
    coop = cooperative()
    change_profile(coop.mateo.herder, it => it.phone = "951 000 111")
    count_all(coop, rosa: 37, mateo: 43)
    begin_return(coop.rosa.herder, 3)
    confirming = Server.returns.confirm(first_return(coop.julia))
    coop.julia.send(Server.people.set_disabled(coop.mateo.user_id, true))
    expect coop.mateo.herder.send(confirming) fails e and e.kind is :signed_out
    rosa = coop.rosa.herder.open_tab("/")
    expect rosa.texts(css(".half-confirmed :is(h3, .call)"))
      == ["Waiting for Mateo to confirm", "Call Mateo"]
    rosa.close()

    wait(24h)
    coop.julia.send(Server.people.set_disabled(coop.mateo.user_id, false))
    signed_in("Mateo").send(confirming)
    expect figures(coop).map(it => it.returned) == [3, 0]
  })
}

test "a deleted invitation's link is refused, and its address can be invited again"
    with scenarios, test_tabs {
  play(() => {
    julia = cooperative().julia
    (inviting, since) = (Server.people.invite("Pedro", "pedro@example.com", :herder), checkpoint())
    julia.send(inviting)
    link = mailed_code("Pedro", since)
    office = julia.open_tab("/people")
    office.click("Delete pedro@example.com")
    expect anonymous().send(Server.reset.set_password(link, "a-password")) fails e
      and e.kind is :invalid
    expect office.texts(css(".people small")).sorted()
      == ["admin", "elena", "julia", "mateo", "rosa"].map(name => "{name}@example.com")
    office.close()

    wait(1h)
    later = checkpoint()
    julia.send(inviting)
    anonymous().send(Server.reset.set_password(mailed_code("Pedro", later), "a-password"))
    expect signed_in("Pedro").open_tab("/").is_visible("You don't have a herd yet")
  })
}
