import server/scenarios
import ./account { joined, supervisor }
import ./creche { new_child, new_sibling, restart }
import ./main { play }

with scenarios

fn parent_named(name: Str, language: Language = :tamil) -> ParentDetails {
  ParentDetails { name, home: "Line 4", language }
}

test "a parent is listed once, and so is each of their children" {
  play(() => {
    ann = joined("ann")
    _ = new_child(ann, "Kavin", "Selvi")
    _ = new_sibling(ann, "Nila", "Selvi")
    expect new_child(ann, "Abi", " selvi") fails e and e.message.contains("already listed")
    expect new_sibling(ann, "KAVIN", "Selvi") fails e and e.message.contains("already has a child")
    expect ann.send(Server.families.enrol_sibling("Abi", "nobody")) fails e and e.kind is :not_found

    namesake = ParentDetails { ..parent_named("Selvi"), home: "Line 9" }
    _ = ann.send(Server.families.enrol(Family { child_name: "Kavin", parent: namesake }))
    expect ann.send(Server.families.parents()).map(it => it.details.home) == ["Line 4", "Line 9"]
  })
}

test "a second space or a Sinhala joiner doesn't make someone new" {
  play(() => {
    ann = joined("ann")
    _ = new_child(ann, "ප්\u{200D}රියා", "Selvi Raman")
    expect new_child(ann, "Abi", "Selvi  Raman") fails e and e.message.contains("already listed")
    expect new_sibling(ann, "ප්රියා", "Selvi Raman") fails e
      and e.message.contains("already has a child")
  })
}

test "a child is enrolled once, even if that's sent again after a restart" {
  play(() => {
    ann = joined("ann")
    same_call = ann.with_header("idempotency-key", "k1")
    id = new_child(same_call, "Kavin", "Selvi")
    restart()
    expect new_child(same_call, "Kavin", "Selvi") == id
    expect ann.send(Server.families.parents()).size == 1
  })
}

test "only a supervisor corrects a family's details, or says that a child has left" {
  play(() => {
    ann = joined("ann")
    kavin = new_child(ann, "Kavin", "Selvi")
    corrected = parent_named("Selvarani", :sinhala)
    change = Edit.of(
      Family { child_name: "Kavin", parent: parent_named("Selvi") },
      Family { child_name: "Kavin", parent: corrected },
    )

    expect ann.send(Server.families.correct(kavin, change)) fails e and e.kind is :forbidden
    expect ann.send(Server.families.set_left(kavin, true)) fails e and e.kind is :forbidden
    _ = supervisor().send(Server.families.correct(kavin, change))
    expect ann.send(Server.families.parents()).map(it => it.details) == [corrected]
  })
}
