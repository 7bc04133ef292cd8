// The Children screen.
import test_tabs { css }
import server/scenarios
import ./creche { Creche, Item, busy_creche, new_child, new_namesake, new_section, open_creche }
import ./main { play }
import ./screens { reading_address }
import ./account

with scenarios, test_tabs

test "the first screen shows where each form stands, and doesn't count a child who has left" {
  play(() => {
    tab = busy_creche().ann.open_tab("/")
    expect tab.texts(css(".stats dt")) == ["Still to read", "Only needs a witness", "Complete"]
    expect tab.texts(css(".stats dd")) == ["3", "2", "1"]
    expect tab.texts(css(".row-link")) == ["Abi", "Dilan", "Kavin", "Mala", "Nimal", "Ravi", "Zara"]
    for (name, mark, rest) in [
      ("Abi", "Yes, needs a witness", "Only needs a witness"),
      ("Dilan", "No, needs a witness", "Only needs a witness"),
      ("Selvi", "Yes, witnessed", "Complete"),
      ("Mala", "Needs explaining", "Still to read"),
      ("Nimal", "Not read yet", "Sinhala"),
      ("Zara", "Yes, witnessed", "Has left"),
    ] {
      tab.type(css("[type=search]"), name)
      scenarios.wait(1s)
      expect tab.attribute(css(".mark"), "aria-label") == "Photos: {mark}"
      expect tab.has_text(css("tbody"), rest)
    }
  })
}

test "each section has its own mark, and a new one reopens a form that was complete" {
  play(() => {
    Creche { office, ann, bo, photos } = open_creche()
    photos.give_permission(ann, bo)
    _ = new_section(office, "Walks")
    tab = ann.open_tab("/")
    expect tab.attribute(css(".mark.success"), "aria-label") == "Photos: Yes, witnessed"
    expect tab.attribute(css(".mark.undecided"), "aria-label") == "Walks: Not read yet"
    expect tab.texts(css(".stats dd")) == ["1", "0", "0"]
  })
}

test "a caregiver enrols a child, and then their sister" {
  play(() => {
    tab = account.joined("Ann").open_tab("/")
    expect tab.is_visible("No children to show.") and not tab.is_visible("Write the form")
    tab.click("Enrol a child")
    tab.type("Child's name", "Nimal")
    tab.type("Parent's name", "Kumari")
    tab.type("Home", "Line 2")
    tab.type("Parent's language", "Sinhala")
    tab.click("Enrol")

    tab.visit("/")
    tab.click("Enrol a child")
    tab.click("Their parent is already listed")
    tab.type("Child's name", "Amaya")
    tab.type(css("[role=combobox]"), "Kum")
    tab.click("Kumari (Line 2)")
    tab.click("Enrol")
    tab.visit("/")
    expect tab.texts(css(".row-link")) == ["Amaya", "Nimal"]
    expect tab.texts(css("tbody small")) == ["Line 2", "Line 2"]
    expect tab.texts(css(".stats dd")) == ["2", "0", "0"]
  })
}

test "typing narrows the listed parents, and the child is enrolled under the one that's picked" {
  play(() => {
    ann = open_creche().ann
    for parent in ["Kumari", "Rani"] { _ = new_child(ann, "Nimal", parent) }
    tab = ann.open_tab("/")
    tab.click("Enrol a child")
    tab.click("Their parent is already listed")
    tab.type("Child's name", "Amaya")
    tab.type(css("[role=combobox]"), "ran")
    expect tab.texts(css("[role=option]")) == ["Rani (Line 4)"]
    tab.click("Rani (Line 4)")
    tab.click("Enrol")
    expect tab.texts(css("h1")) == ["Amaya"] and tab.is_visible("Rani · Line 4 · Tamil")
  })
}

test "each screen that names a family says where they live" {
  play(() => {
    Creche { ann, bo, photos, .. } = open_creche()
    item = Item { ..photos, child_id: new_namesake(ann) }
    item.agree(ann)
    paths: List<Text> = [
      "/",
      "/witness",
      "/permissions",
      "/children/{item.child_id}",
      reading_address(item),
    ]
    shown = bo.open_tab(each(paths)).texts(css("main"))[0]
    expect shown.contains("Line 9")
    expect shown.split_text("Selvi").list().size == shown.split_text("Line ").list().size
  })
}
