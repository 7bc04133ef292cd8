import calls { Edit }
import server/access_test { Customer }
import server/scenarios { TestClient, anonymous }
import server/two_worlds
import ./account { joined, signed_in_as_witness, supervisor }
import ./consent_form { Script }
import ./creche { Item, new_child, new_section, right, script, wrong }
import ./families
import ./main { play }
import ./people { invited }
import ./reading { Reply }
import ./sections
import ./consent

// This finds each export by itself. All of the staff work on the same families, so what it tests is
// that visitors, caregivers and those who have left are kept out of what isn't for them.
test "each route refuses those that it isn't for" with scenarios {
  set_time_limit(5m)
  access_test.run(play, set_up_staff, [:shared("/*")])
}

// This plays a scene twice, changing only a secret, and fails if any route then sends an outsider
// something different.
test "only a supervisor can tell what a caregiver's email address is" with scenarios {
  set_time_limit(5m)
  two_worlds.run(play, worlds => {
    (office, bo) = (supervisor(), joined("bo"))
    _ = worlds.secretly_either(
      owner: office,
      outsiders: [bo, anonymous()],
      () => office.post_call(Server.people.invite("Ann", "ann@example.com", :caregiver)),
      () => office.post_call(Server.people.invite("Ann", "amy@example.com", :caregiver)),
    )

    try_adding_suggested([bo, anonymous()])
    photos = Item {
      child_id: new_child(bo, "Kavin", "Selvi"),
      section_id: new_section(office, "Photos"),
    }

    for reply in [wrong, right] {
      expect try_replying(photos, office, [bo, anonymous()], reply) == [200, 401]
    }

    expect try_replying(photos, office, [bo, anonymous()], unlisted) == [400, 401]
  })
}

test "neither a visitor nor someone who has left can tell that a child is enrolled" with scenarios {
  set_time_limit(5m)
  two_worlds.run(play, worlds => {
    (office, (leaver, leaver_id)) = (supervisor(), invited("bo"))
    office.send(Server.people.set_disabled(leaver_id, true))
    selvi = families.ParentDetails { name: "Selvi", home: "Line 4", language: :tamil }
    enrolled = worlds.secretly(
      owner: office,
      outsiders: [leaver, anonymous()],
      () => office.post_call(Server.families.enrol(families.Family {
        child_name: "Kavin",
        parent: selvi,
      })),
    )

    try_adding_suggested([leaver, anonymous()])
    photos = Item { child_id: enrolled.text_at(""), section_id: new_section(office, "Photos") }
    expect try_replying(photos, office, [leaver, anonymous()], right) == [401, 401]
  })
}

test "a caregiver can't tell which reply is right before recording one" with scenarios {
  set_time_limit(5m)
  two_worlds.run(
    play,
    worlds => {
      (office, bo, saved) = (supervisor(), joined("bo"), script("Tamil Photos"))
      (id, child_id) = (new_section(office, "Photos"), new_child(bo, "Kavin", "Selvi"))
      yes_is_right = Edit.of(saved, Script { ..saved, right_reply: "Yes", wrong_reply: "No" })
      no_is_right = Edit.of(saved, Script { ..saved, right_reply: "No", wrong_reply: "Yes" })
      _ = worlds.secretly_either(
        owner: office,
        outsiders: [bo],
        () => office.post_call(Server.sections.rewrite(id, :tamil, yes_is_right)),
        () => office.post_call(Server.sections.rewrite(id, :tamil, no_is_right)),
      )

      // A reply that's listed is meant to tell, since it goes on record. No other may.
      photos = Item { child_id, section_id: id }
      expect try_replying(photos, office, [bo], unlisted) == [400]
      expect try_replying(photos, office, [bo], :unsure) == [200]
      expect try_replying(photos, office, [bo], :other("Yes")) == [200]
      try_adding_suggested([bo])
    },
    except: ["POST /_calls/consent/record_reply"],
  )
}

const unlisted: Reply = :listed("The child")

// two_worlds can't make up these two calls, so the scenes have their outsiders make them. This one
// returns the status that each was sent.
fn try_replying(
  item: Item,
  office: TestClient,
  outsiders: [TestClient],
  reply: Reply,
) -> List<Int> {
  replying =
    Server.consent.record_reply(item.child_id, item.sitting(office).tamil.wording_id, reply)
  outsiders.map(outsider => outsider.post_call(replying).status())
}

fn try_adding_suggested(outsiders: [TestClient]) {
  for outsider in outsiders {
    expect outsider.send(Server.sections.add_suggested()) fails e
      and e.kind is :forbidden | :signed_out
  }
}

fn set_up_staff(name: Str) -> Customer {
  (caregiver, signed_out, office) = (joined(name), joined("old-{name}"), supervisor())
  expect signed_out.post("/_calls/sign_out", "").status() == 204
  (leaver, leaver_id) = invited("left-{name}", :supervisor)
  office.send(Server.people.set_disabled(leaver_id, true))
  agreed = Item {
    child_id: new_child(caregiver, name, name),
    section_id: new_section(office, name),
  }

  understood = Item { ..agreed, section_id: new_section(office, "more-{name}") }
  agreed.agree(caregiver)
  understood.reply(caregiver, right)
  refused = Item { ..agreed, section_id: new_section(office, "last-{name}") }
  refused.say_no(office)
  refused.witness(caregiver, :no)
  change = Edit.of(script("Sinhala {name}"), script("Plainer {name}"))
  _ = office.send(Server.sections.rewrite(agreed.section_id, :sinhala, change))
  Customer {
    people: [caregiver],
    staff: [office],
    staff_only: [
      "/_calls/people/*", "/_calls/sections/*",
      "/_calls/understanding/*", "/_calls/families/correct",
      "/_calls/families/set_left", "/_calls/takeovers/*",
    ],
    refused: [
      (signed_out, needs_an_account),
      (leaver, needs_an_account),
      (signed_in_as_witness("admin"), "{needs_an_account} {witnessing_calls}"),
    ],
  }
}

const needs_an_account = "/_calls/* except /_calls/account/sign_in /_calls/account/sign_in_as_witness /_calls/reset/* /_calls/session /_calls/sign_out"

const witnessing_calls =
  "/_calls/witnessing/* /_calls/consent/witness /_calls/consent/dispute /_calls/account/me"
