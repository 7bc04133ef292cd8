// These change who answers through the page, as the supervisor would.
import test_tabs { BrowserTab, css }
import server/scenarios { TestClient, becomes_true, wait }
import ./creche { Estate, Item, move, open_estate, rani, restart }
import ./families { Family, ParentDetails }
import ./main { play }
import ./screens { permission_lists, reading_address, sit_down }
import ./sections

with scenarios, test_tabs

fn open_dialog(office: TestClient, item: Item) -> BrowserTab {
  tab = office.open_tab("/children/{item.child_id}")
  tab.click("Change")
  tab.click("Change who answers")
  tab
}

fn enter_rani(tab: BrowserTab) {
  tab.click("The new parent is already listed")
  tab.type("Parent's name", "Rani")
  tab.type("Home", "Line 7")
  tab.type("Parent's language", "Sinhala")
}

fn losses(tab: BrowserTab) -> List<Text> { tab.texts(css(".losses strong, .losses li")) }

test "Rani takes over Kavin's form, and it all stays so after a restart" {
  play(() => {
    Estate { office, ann, bo, photos, walks, malas_photos, .. } = open_estate()
    for item in [copy photos, malas_photos] { item.give_permission(ann, bo) }
    walks.say_no(ann)
    tab = open_dialog(office, photos)
    enter_rani(tab)
    expect losses(tab) == ["Kavin will lose permission for:", "Photos"]
    tab.click("Save")
    expect tab.is_visible("Rani · Line 7 · Sinhala") and tab.count(css("dialog form")) == 0

    is_restarted = each(false, true)
    if is_restarted { restart() }
    expect permission_lists(ann, photos) == ["Mala, Selvi (Line 4)", "", "Kavin, Rani (Line 7)"]
    expect permission_lists(ann, walks)[1]
      == "Kavin, Selvi (Line 4) said no., Rani (Line 7) now answers for this child."
    anns = sit_down(ann, photos)
    expect anns.is_visible("This is about Sinhala Photos.")

    for item in [copy photos, copy walks] { item.give_permission(ann, bo) }
    if is_restarted { restart() }
    for item in [copy photos, walks] {
      expect permission_lists(ann, item)[0].starts_with("Kavin, Rani (Line 7)")
    }

    anns.visit("/children/{photos.child_id}")
    expect anns.texts(css("article h3, .what")).filter(it => not it.contains("read it aloud")) == [
      "Devi changed who answers from Selvi (Line 4) to Rani (Line 7).",
      "Parent: Selvi (Line 4)",
      "Ann recorded a yes.",
      "Bo witnessed the yes.",
      "Devi changed who answers, which ended this yes.",
      "Parent: Rani (Line 7)",
      "Ann recorded a yes.",
      "Bo witnessed the yes.",
      "Parent: Selvi (Line 4)",
      "Ann recorded a no.",
      "Parent: Rani (Line 7)",
      "Ann recorded a yes.",
      "Bo witnessed the yes.",
    ]
  })
}

test "a sister who has left moves too, and loses her yes to a retired section" {
  play(() => {
    Estate { office, ann, bo, photos, walks, malas_photos, .. } = open_estate()
    malas_walks = Item { ..walks, child_id: malas_photos.child_id }
    malas_walks.give_permission(ann, bo)
    office.send(Server.sections.set_retired(walks.section_id, true))
    office.send(Server.families.set_left(malas_walks.child_id, true))

    tab = open_dialog(office, photos)
    enter_rani(tab)
    expect losses(tab) == ["Kavin has no permission to lose."]
    tab.click(css("label", showing: "Move Mala too"))
    expect losses(tab)[1..] == ["Mala will lose permission for:", "Walks (Retired)"]
    tab.click("Save")

    office.send(Server.families.set_left(malas_walks.child_id, false))
    office.send(Server.sections.set_retired(walks.section_id, false))
    expect permission_lists(ann, walks) == ["", "", "Kavin, Rani (Line 7), Mala, Rani (Line 7)"]
  })
}

test "a listed parent is found by name, and a refusal leaves the dialog open" {
  play(() => {
    Estate { office, ann, photos, .. } = open_estate()
    _ = ann.send(Server.families.enrol(Family { child_name: "Mala", parent: rani }))
    tab = open_dialog(office, photos)
    tab.type(css("[role=combobox]"), "ran")
    expect tab.texts(css("[role=option]")) == ["Rani (Line 7)"]
    tab.click("Rani (Line 7)")
    tab.click("Move Mala too")
    tab.click("Save")
    expect tab.is_visible("This parent already has a child with that name.")
    tab.click("Move Mala too")
    tab.click("Save")
    expect permission_lists(ann, photos)[2]
      == "Kavin, Rani (Line 7), Mala, Selvi (Line 4), Mala, Rani (Line 7)"
  })
}

test "a permission that's given while the dialog is open isn't lost unseen" {
  play(() => {
    Estate { office, ann, bo, selvi, photos, .. } = open_estate()
    tab = open_dialog(office, photos)
    enter_rani(tab)
    photos.give_permission(ann, bo)
    expect becomes_true(15s, () => losses(tab) == ["Kavin will lose permission for:", "Photos"])
    wait(1s)
    tab.click("Save")
    expect photos.parent_id(ann) == selvi
      and tab.screen().contains("has changed since you opened it")
    tab.click("Save")
    expect photos.parent_id(ann) != selvi
  })
}

test "a correction that was begun for the earlier parent isn't made to the new one" {
  play(() => {
    Estate { office, ann, photos, .. } = open_estate()
    tab = office.open_tab("/children/{photos.child_id}")
    tab.click("Change")
    tab.click("Correct the details")
    tab.type("Home", "Line 5")
    grandmother = ParentDetails { ..rani, home: "Line 4" }
    move(office, [copy photos], :unlisted(grandmother))
    wait(15s)
    expect tab.value("Home") == "Line 4"
    tab.click("Save")
    expect photos.form(ann).family.parent == grandmother
  })
}

test "a correction that arrives after a change of parent renames nobody" {
  play(() => {
    Estate { office, ann, photos, .. } = open_estate()
    tab = office.open_tab("/children/{photos.child_id}")
    tab.click("Change")
    tab.click("Correct the details")
    tab.type("Parent's name", "Selvy")
    tab.set_network(:late_request(5s))
    tab.click("Save")
    move(office, [copy photos], :unlisted(rani))
    wait(15s)
    expect ann.send(Server.families.parents()).map(it => it.details.name) == ["Selvi", "Rani"]
    expect tab.value("Parent's name") == "Rani"
  })
}

test "the dialog, and an earlier parent's button, fit a phone in Tamil and Sinhala" {
  play(() => {
    Estate { office, ann, bo, photos, .. } = open_estate()
    move(office, [copy photos], :unlisted(rani))
    photos.give_permission(ann, bo)
    (language, label) = each(("ta", "பதிலளிப்பவரை மாற்றுக"), ("si", "පිළිතුරු දෙන අය වෙනස් කරන්න"))
    tab = office.open_tab("{reading_address(photos)}?lang={language}")
    tab.resize(390, 800)
    expect tab.count(css(".wraps")) == 1 and not tab.overflows_horizontally(css("main"))
    tab.visit("/children/{photos.child_id}?lang={language}")
    tab.click(css("main header [aria-haspopup]"))
    tab.click(label)
    expect losses(tab).size == 2 and not tab.overflows_horizontally(css("dialog form"))
  })
}
