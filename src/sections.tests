import test_tabs { BrowserTab, css }
import server/scenarios { TestClient }
import ./account { joined, supervisor }
import ./creche { new_section, rewrite_tamil, script }
import ./main { play }

with scenarios

fn names(office: TestClient) -> List<Text> {
  office.send(Server.sections.list()).map(section => section.heading.name)
}

test "a new crèche's form is empty, and only a supervisor can open it" with test_tabs {
  play(() => {
    expect supervisor().open_tab("/sections").is_visible("The form has no sections yet.")
    expect joined("ann").send(Server.sections.list()) fails e and e.kind is :forbidden
  })
}

test "a rewrite changes one language, and doesn't overwrite another supervisor's" {
  play(() => {
    office = supervisor()
    id = new_section(office, "Photos")
    rewrite_tamil(office, id, "Photos")
    late = Edit.of(script("Tamil Photos"), script("Late"))
    expect office.send(Server.sections.rewrite(id, :tamil, late)) fails e
      and e.code == "changed_elsewhere"
    expect office.send(Server.sections.list())[0].heading
      == Heading { name: "Photos", tamil: "Plainer Photos", sinhala: "Sinhala Photos" }
  })
}

test "a wrong reply can't read the same as the right one" {
  play(() => {
    office = supervisor()
    unclear = Script { ..script("Photos"), other_wrong_reply: " the parent " }
    section = NewSection { name: "Photos", tamil: script("Photos"), sinhala: unclear }
    expect office.send(Server.sections.add(section)) fails e and e.message.contains("different")

    (id, change) = (new_section(office, "Photos"), Edit.of(script("Tamil Photos"), unclear))
    expect office.send(Server.sections.rewrite(id, :tamil, change)) fails e
      and e.message.contains("different")
  })
}

test "sections are put in order, and a new one goes last" {
  play(() => {
    office = supervisor()
    ids = ["Photos", "Meals", "Walks"].map(name => new_section(office, name))
    office.send(Server.sections.move(ids[2], ids[1]))
    expect names(office) == ["Photos", "Walks", "Meals"]
    office.send(Server.sections.move(ids[0], none))
    _ = new_section(office, "Medicine")
    expect names(office) == ["Walks", "Meals", "Photos", "Medicine"]
  })
}

// ## Through the page

test "a supervisor starts from the suggested sections, moves one and retires one" with test_tabs {
  play(() => {
    office = supervisor()
    tab = office.open_tab("/sections")
    tab.click("Start with four suggested sections")
    expect office.send(Server.sections.add_suggested()) fails e and e.message.contains("already")

    tab.press_in("Move Giving medicine", "enter")
    tab.press("arrowup")
    tab.press("enter")
    tab.click("Retire: Monthly weighing")
    expect tab.texts(css(".titles strong"))
      == ["Giving medicine", "Emergency treatment", "Photographs", "Monthly weighing"]
    expect tab.texts(css(".retired strong")) == ["Monthly weighing"]
    tab.click("Use again: Monthly weighing")
    expect not tab.is_visible("Retired")
  })
}

fn type_script(tab: BrowserTab, language: Language, title: Str) {
  for (label, text) in [
    ("Title", title),
    ("Words to read aloud", "We go for walks."),
    ("Question", "Where to?"),
    ("The right reply", "The field"),
    ("A wrong reply", "The town"),
    ("A simpler explanation", "Not far."),
  ] {
    tab.type(css("#{language.name} [aria-label='{label}']"), text)
  }
}

test "a section can't be added until it's written in both languages" with test_tabs {
  play(() => {
    tab = supervisor().open_tab("/sections/new")
    tab.type("Short name", "Walks")
    type_script(tab, :tamil, "நடை")
    tab.click("Add to the form")
    expect tab.address() == "/sections/new"
    type_script(tab, :sinhala, "ඇවිදීම")
    tab.click("Add to the form")
    expect tab.texts(css(".titles [lang]")) == ["நடை", "ඇවිදීම"]
    expect not joined("ann").open_tab("/sections/new").is_visible("Add to the form")
  })
}
