import sim
import tasks
import test_tabs { BrowserTab, css }
import server/scenarios { TestClient, anonymous, checkpoint, start }
import ./account { mailed_code, signed_in, supervisor }
import ./main { play }
import ./people
import ./reset
import ./roles { Role }

// Returns someone whom the supervisor has invited, and their account's id.
pub fn invited(name: Str, role: Role = :caregiver) -> (TestClient, Text) {
  (admin, since) = (supervisor(), checkpoint())
  admin.send(Server.people.invite(name, "{name.lower_ascii()}@example.com", role))
  anonymous().send(Server.reset.set_password(mailed_code(name, since), "a-password"))
  (signed_in(name), id_of(admin, name.lower_ascii()))
}

fn id_of(staff: TestClient, name: Str) -> Text {
  everyone = staff.send(Server.people.list())
  copy (everyone.first_where(it => it.email == "{name}@example.com") else panic("not listed")).id
}

test "a supervisor invites another, demotes them, and disables them" with scenarios, test_tabs {
  play(() => {
    (office, since) = (supervisor().open_tab("/account"), checkpoint())
    office.click("Account menu")
    office.click("Staff")
    office.type("Their name", "ann")
    office.type("Their email", "ann@example.com")
    office.type("Their role", "Supervisor")
    office.click("Invite")
    anonymous().send(Server.reset.set_password(mailed_code("ann", since), "a-password"))

    ann = signed_in("ann")
    expect ann.send(Server.people.list()).size == 2
    office.click("Make caregiver: ann")
    expect ann.send(Server.people.list()) fails e and e.kind is :forbidden
    office.click("Disable: ann")
    expect ann.send(Server.people.list()) fails e and e.kind is :signed_out
  })
}

fn invite_by_form(tab: BrowserTab, name: Str, email: Str) {
  tab.type("Their name", name)
  tab.type("Their email", email)
  tab.click("Invite")
}

const name_is_taken = "Another staff member has that name. Add an initial to tell them apart."

test "an invitation is refused if another of the staff has its name" with scenarios, test_tabs {
  play(() => {
    (_, tab) = (invited("Ann"), supervisor().open_tab("/people"))
    if each(false, true) { tab.click("Disable: Ann") }
    invite_by_form(tab, " ann ", "second@example.com")
    expect tab.is_visible(name_is_taken) and tab.count(css(".list li")) == 2

    for _ in 0..2 {
      invite_by_form(tab, "Ann P", "second@example.com")
      expect tab.value("Their name") == "" and tab.count(css(".list li")) == 3
    }

    invite_by_form(tab, "Ann P", "third@example.com")
    expect tab.is_visible(name_is_taken)
    tab.click("Delete: Ann P")
    invite_by_form(tab, "Ann P", "third@example.com")
    expect tab.texts(css(".list small"))[2..] == ["Caregiver · third@example.com"]
  })
}

test "a supervisor who's added at start-up may be a namesake, and both stay" with scenarios {
  play(() => {
    inviting = Server.people.invite("Ann", "ann@example.com", :caregiver)
    supervisor().send(inviting)
    start(["ADMIN_NAME=Ann", "ADMIN_EMAIL=new@example.com"])
    office = signed_in("new")
    office.send(inviting)
    expect office.send(Server.people.list()).map(it => it.name) == ["Devi", "Ann", "Ann"]
  })
}

test "of two invitations at once with one name, just one is made" (_seed: sim.Seed) with scenarios {
  play(() => {
    staff = [supervisor(), invited("Bo", :supervisor).0]
    replies = simulate(only: [], () => tasks.map_index(2, i => {
      staff[i].post_call(Server.people.invite("Ann", "ann{i}@example.com", :caregiver))
    }))

    expect replies.map(reply => reply.status()).sorted() == [200, 400]
  })
}

test "a caregiver can't invite anyone, or change an account" with scenarios {
  play(() => {
    ((ann, ann_id), (_, bo_id)) = (invited("ann"), invited("bo"))
    inviting = Server.people.invite("cy", "cy@example.com", :caregiver)
    expect ann.send(inviting) fails e and e.kind is :forbidden
    expect ann.send(Server.people.set_role(ann_id, :supervisor)) fails e and e.kind is :forbidden
    expect ann.send(Server.people.set_disabled(bo_id, true)) fails e and e.kind is :forbidden
  })
}

test "a supervisor can disable another, even the first, but not themselves" with scenarios {
  play(() => {
    ((ann, ann_id), first) = (invited("ann", :supervisor), supervisor())
    ann.send(Server.people.set_disabled(id_of(ann, "admin"), true))
    expect first.send(Server.people.list()) fails e and e.kind is :signed_out
    expect ann.send(Server.people.set_disabled(ann_id, true)) fails e and e.kind is :forbidden
  })
}
