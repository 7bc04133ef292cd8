import test_tabs { css }
import server/scenarios
import ./creche {
  Creche, Estate, Item, move, new_child, new_section, new_sibling, open_creche, open_estate, rani,
  restart, wrong,
}
import ./families { Family, ParentDetails }
import ./main { play }
import ./screens { reading_address, take_a_look }
import ./sections
import ./account

with scenarios, test_tabs

// For Photos, Kavin and Zara have a witnessed yes, but Zara has left. Abi's yes and Dilan's no wait
// for a witness, and three others have no answer. A retired section comes before it.
fn busy_creche() -> Creche {
  opened = open_creche()
  Creche { office, ann, bo, photos } = opened
  old_section = new_section(office, "Old")
  office.send(Server.sections.move(old_section, photos.section_id))
  office.send(Server.sections.set_retired(old_section, true))

  names = ["Zara", "Abi", "Dilan", "Mala", "Ravi"]
  [zara, abi, dilan, mala, _] = names.map(name => Item {
    ..photos,
    child_id: new_child(ann, name, "{name}'s mother"),
  }) else never

  _ = new_child(ann, "Nimal", "Kumari", :sinhala)
  for agreed in [copy photos, copy zara] { agreed.give_permission(ann, bo) }

  office.send(Server.families.set_left(zara.child_id, true))
  abi.agree(ann)
  dilan.say_no(ann)
  mala.reply(ann, wrong)
  opened
}

test "the first screen shows where each form stands, and doesn't count a child who has left" {
  play(() => {
    tab = busy_creche().ann.open_tab("/")
    expect tab.texts(css(".stats dt")) == ["Still to read", "Only needs a witness", "Complete"]
    expect tab.texts(css(".stats dd")) == ["3", "2", "1"]
    expect tab.texts(css(".row-link")) == ["Abi", "Dilan", "Kavin", "Mala", "Nimal", "Ravi", "Zara"]
    for (name, mark, rest) in [
      ("Abi", "Yes, needs a witness", "Only needs a witness"),
      ("Dilan", "No, needs a witness", "Only needs a witness"),
      ("Selvi", "Yes, witnessed", "Complete"),
      ("Mala", "Needs explaining", "Still to read"),
      ("Nimal", "Not read yet", "Sinhala"),
      ("Zara", "Yes, witnessed", "Has left"),
    ] {
      tab.type(css("[type=search]"), name)
      scenarios.wait(1s)
      expect tab.attribute(css(".mark"), "aria-label") == "Photos: {mark}"
      expect tab.has_text(css("tbody"), rest)
    }
  })
}

test "each section has its own mark, and a new one reopens a form that was complete" {
  play(() => {
    Creche { office, ann, bo, photos } = open_creche()
    photos.give_permission(ann, bo)
    _ = new_section(office, "Walks")
    tab = ann.open_tab("/")
    expect tab.attribute(css(".mark.success"), "aria-label") == "Photos: Yes, witnessed"
    expect tab.attribute(css(".mark.undecided"), "aria-label") == "Walks: Not read yet"
    expect tab.texts(css(".stats dd")) == ["1", "0", "0"]
  })
}

test "a caregiver enrols a child, and then their sister" {
  play(() => {
    tab = account.joined("Ann").open_tab("/")
    expect tab.is_visible("No children to show.") and not tab.is_visible("Write the form")
    tab.click("Enrol a child")
    tab.type("Child's name", "Nimal")
    tab.type("Parent's name", "Kumari")
    tab.type("Home", "Line 2")
    tab.type("Parent's language", "Sinhala")
    tab.click("Enrol")

    tab.visit("/")
    tab.click("Enrol a child")
    tab.click("Their parent is already listed")
    tab.type("Child's name", "Amaya")
    tab.type(css("[role=combobox]"), "Kum")
    tab.click("Kumari (Line 2)")
    tab.click("Enrol")
    tab.visit("/")
    expect tab.texts(css(".row-link")) == ["Amaya", "Nimal"]
    expect tab.texts(css("tbody small")) == ["Line 2", "Line 2"]
    expect tab.texts(css(".stats dd")) == ["2", "0", "0"]
  })
}

test "typing narrows the listed parents, and the child is enrolled under the one that's picked" {
  play(() => {
    ann = open_creche().ann
    for parent in ["Kumari", "Rani"] { _ = new_child(ann, "Nimal", parent) }
    tab = ann.open_tab("/")
    tab.click("Enrol a child")
    tab.click("Their parent is already listed")
    tab.type("Child's name", "Amaya")
    tab.type(css("[role=combobox]"), "ran")
    expect tab.texts(css("[role=option]")) == ["Rani (Line 4)"]
    tab.click("Rani (Line 4)")
    tab.click("Enrol")
    expect tab.texts(css("h1")) == ["Amaya"] and tab.is_visible("Rani · Line 4 · Tamil")
  })
}

test "only a witnessed yes is listed as a permission, and a no needs no witness to count" {
  play(() => {
    Creche { office, ann, photos, .. } = busy_creche()
    _ = new_section(office, "Walks")
    tab = ann.open_tab("/permissions")
    expect tab.texts(css(".allowed a")) == ["Kavin"] and tab.texts(css(".refused a")) == ["Dilan"]
    expect tab.texts(css(".unsettled a")) == ["Abi", "Mala", "Nimal", "Ravi"]
    expect tab.texts(css(".count")) == ["1", "1", "4"]
    expect tab.has_text(css(".allowed h2"), "Has permission")
    expect tab.has_text(css(".refused h2"), "The parent said no")
    expect tab.has_text(css(".unsettled h2"), "No permission yet")
    expect tab.texts(css(".allowed small")) == ["Selvi (Line 4)"]
    tab.click("Walks")
    expect tab.texts(css(".count")) == ["0", "0", "6"]

    tab.click("Photos")
    photos.say_no(office)
    expect scenarios.becomes_true(15s, () => tab.texts(css(".refused a")) == ["Dilan", "Kavin"])
  })
}

const yes_is_waiting = "A yes is waiting for a witness"

test "a witnessed no stands on every screen until a later yes is witnessed" {
  play(() => {
    Creche { ann, bo, photos, .. } = open_creche()
    mala = Item { ..photos, child_id: new_sibling(ann, "Mala", "Selvi") }
    photos.say_no(ann)
    photos.witness(bo, :no)
    photos.agree(ann)
    if each(false, true) { restart() }

    tab = ann.open_tab("/permissions")
    expect tab.texts(css(".refused a")) == ["Kavin"] and tab.texts(css(".unsettled a")) == ["Mala"]
    expect tab.texts(css(".refused .badge")) == [yes_is_waiting]
    tab.visit("/")
    expect tab.attribute(css(".mark.danger"), "aria-label") == "Photos: No, witnessed"
    expect tab.texts(css(".stats dd")) == ["1", "1", "0"]
    tab.visit("/children/{photos.child_id}")
    expect tab.texts(css("article .badge")) == ["No, witnessed", yes_is_waiting]
    expect tab.is_visible("Waiting for a witness")

    photos.witness(bo, :yes)
    mala.agree(ann)
    tab.visit("/permissions")
    expect tab.texts(css(".allowed a")) == ["Kavin"] and tab.texts(css(".unsettled a")) == ["Mala"]
    expect tab.texts(css("section .badge")) == ["Yes, needs a witness"]
  })
}

test "an unwitnessed no stands too, and is offered again only once the yes is set aside" {
  play(() => {
    Creche { ann, bo, photos, .. } = open_creche()
    photos.say_no(ann)
    photos.agree(ann)
    (lists, queue) = (ann.open_tab("/permissions"), bo.open_tab("/witness"))
    expect lists.texts(css(".refused a")) == ["Kavin"] and lists.is_visible(yes_is_waiting)
    expect queue.texts(css("article .badge")) == ["Yes, needs a witness"]

    take_a_look()
    queue.click("They didn't say yes")
    queue.click("Set it aside")
    lists.reload()
    expect lists.texts(css(".refused a")) == ["Kavin"] and not lists.is_visible(yes_is_waiting)
    expect queue.texts(css("article button")) == ["I heard them say no"]
  })
}

test "word of a waiting yes fits its list in every language" {
  play(() => {
    Creche { ann, photos, .. } = open_creche()
    photos.say_no(ann)
    photos.agree(ann)
    tab = ann.open_tab("/permissions?lang={each("ta", "si", "en")}")
    expect tab.count(css(".refused .badge")) == 1
      and not tab.overflows_horizontally(css(".refused"))
  })
}

test "if the chosen section is retired, another's permissions don't take its place" {
  play(() => {
    Creche { office, ann, bo, photos } = open_creche()
    photos.give_permission(ann, bo)
    medicine = new_section(office, "Medicine")
    tab = ann.open_tab("/permissions")
    tab.click("Medicine")
    office.send(Server.sections.set_retired(medicine, true))
    scenarios.wait(15s)
    expect tab.texts(css(".allowed a")) == []
    expect tab.is_visible("This section is no longer on the form.")

    tab.click("Sections")
    expect tab.texts(css(".allowed a")) == ["Kavin"]
  })
}

// Kavin's mother said no to Photos, which is the first section, and yes to Walks.
fn creche_with_mixed_answers() -> Creche {
  opened = open_creche()
  Creche { office, ann, bo, photos } = opened
  walks = Item { ..photos, section_id: new_section(office, "Walks") }
  photos.say_no(ann)
  walks.give_permission(ann, bo)
  opened
}

test "the lists stay with the section that they opened at, when another is put first" {
  play(() => {
    Creche { office, ann, photos, .. } = creche_with_mixed_answers()
    tab = ann.open_tab("/permissions")
    office.send(Server.sections.move(photos.section_id, none))
    scenarios.wait(15s)
    expect tab.texts(css(".allowed a")) == [] and tab.texts(css(".refused a")) == ["Kavin"]
  })
}

test "Back leaves the lists, though opening them put their section in the address" {
  play(() => {
    Creche { ann, photos, .. } = open_creche()
    tab = ann.open_tab("/witness")
    tab.click("Permissions")
    scenarios.wait(1s)
    expect tab.address() == "/permissions?section={photos.section_id}"
    tab.back()
    expect tab.address() == "/witness"
  })
}

type Upset = moved_first | moved_last | retired | reloaded | put_into_tamil

test "only choosing a section changes which one the lists are for" {
  play(() => {
    Creche { office, ann, photos, .. } = creche_with_mixed_answers()
    meals = new_section(office, "Meals")
    tab = ann.open_tab("/permissions")
    is_clicked = each(false, true)
    if is_clicked { tab.click("Walks") }
    shown = office.send(Server.sections.list())[if is_clicked { 1 } else { 0 }].id
    listed = (tab.texts(css(".allowed a")), tab.texts(css(".refused a")))
    expect listed == if is_clicked { (["Kavin"], []) } else { ([], ["Kavin"]) }

    upset = each(Upset.all)
    match upset {
      :moved_first | :reloaded => office.send(Server.sections.move(meals, photos.section_id))
      :moved_last => office.send(Server.sections.move(shown, none))
      :retired => office.send(Server.sections.set_retired(shown, true))
      :put_into_tamil => {
        tab.click("Account menu")
        tab.click("தமிழ்")
      }
    }

    if upset is :reloaded { tab.reload() }
    scenarios.wait(15s)
    expect (tab.texts(css(".allowed a")), tab.texts(css(".refused a")))
      == if upset is :retired { ([], []) } else { listed }
  })
}

// Kavin of Line 4 has a namesake, whose mother is also called Selvi.
fn new_namesake(staff: scenarios.TestClient) -> Text {
  parent = ParentDetails { name: "Selvi", home: "Line 9", language: :tamil }
  staff.send(Server.families.enrol(Family { child_name: "Kavin", parent }))
}

test "the lists say which of two namesakes has permission" {
  play(() => {
    Creche { ann, bo, photos, .. } = open_creche()
    photos.give_permission(ann, bo)
    Item { ..photos, child_id: new_namesake(ann) }.say_no(ann)
    tab = ann.open_tab("/permissions")
    expect tab.has_text(css(".allowed"), "Line 4") and tab.has_text(css(".refused"), "Line 9")
  })
}

test "each screen that names a family says where they live" {
  play(() => {
    Creche { ann, bo, photos, .. } = open_creche()
    item = Item { ..photos, child_id: new_namesake(ann) }
    item.agree(ann)
    paths: List<Text> = [
      "/",
      "/witness",
      "/permissions",
      "/children/{item.child_id}",
      reading_address(item),
    ]
    shown = bo.open_tab(each(paths)).texts(css("main"))[0]
    expect shown.contains("Line 9")
    expect shown.split_text("Selvi").list().size == shown.split_text("Line ").list().size
  })
}

test "an earlier parent's no ends a permission at once, and the lists say whose it is" {
  play(() => {
    Estate { office, ann, bo, selvi, photos, walks, .. } = open_estate()
    move(office, [copy photos], :unlisted(rani))
    photos.give_permission(ann, bo)
    photos.say_no_as(bo, selvi)
    walks.say_no_as(bo, selvi)
    walks.say_no(bo)

    tab = ann.open_tab("/permissions")
    expect tab.texts(css(".allowed a")) == [] and tab.texts(css(".refused a")) == ["Kavin"]
    expect tab.texts(css(".refused small"))
      == ["Selvi (Line 4) said no.", "Rani (Line 7) now answers for this child."]
    tab.click("Walks")
    expect tab.texts(css(".refused small")) == ["Rani (Line 7)"]

    // Ann read to Rani, but this no is on a reading of its own.
    expect photos.witness(bo, :no) fails e and e.kind is :forbidden
    photos.witness(ann, :no)
    expect photos.say_yes(ann) fails e and e.message.contains("read the section again")
    photos.give_permission(ann, bo)
    tab.visit("/permissions")
    expect tab.texts(css(".allowed a")) == ["Kavin"]
    expect tab.texts(css(".allowed small")) == ["Rani (Line 7)"]
  })
}

test "word of an earlier parent's no fits its list in every language" {
  play(() => {
    Estate { office, ann, photos, .. } = open_estate()
    photos.say_no(ann)
    move(office, [photos], :unlisted(rani))
    tab = ann.open_tab("/permissions?lang={each("ta", "si", "en")}")
    expect tab.count(css(".refused small")) == 2 and not tab.overflows_horizontally(css(".refused"))
  })
}

test "each count stays beside its heading" {
  play(() => {
    tab = busy_creche().ann.open_tab("/permissions?lang={each("en", "ta", "si")}")
    for width in [1100, 1280, 900, 390] {
      tab.resize(width, 800)
      for group in ["allowed", "refused", "unsettled"] {
        words = tab.bounding_box(css(".{group} h2 span:first-child"))
        count = tab.bounding_box(css(".{group} .count"))
        expect count.x >= words.x + words.width and count.y < words.y + words.height
        expect not tab.overflows_horizontally(css(".{group} h2"))
      }
    }
  })
}
