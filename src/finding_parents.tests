// A parent who would be refused as already listed is offered to whoever types their name or home.
import random
import test_tabs { BrowserTab, css }
import server/scenarios { TestClient, wait }
import ./creche { Creche, open_creche }
import ./families { Family, ParentDetails }
import ./main { play }
import ./same_words { retyped, samples }

with scenarios, test_tabs

fn enrol(staff: TestClient, child_name: Str, name: Str, home: Str) -> Text {
  parent = ParentDetails { name, home, language: :tamil }
  staff.send(Server.families.enrol(Family { child_name, parent }))
}

type Search = enrolling | changing | children

// Returns the field to type in.
fn open(search: Search, tab: BrowserTab, child_id: Str) -> Text {
  tab.visit(if search is :changing { "/children/{child_id}" } else { "/" })
  steps: List<Text> = match search {
    :enrolling => ["Enrol a child", "Their parent is already listed"]
    :changing => ["Change", "Change who answers"]
    :children => return css("[type=search]")
  }

  for label in steps { tab.click(label) }
  css("[role=combobox]")
}

// Gives the parents that a dialog offers, or the children that are listed.
fn found_by(typed: Str, tab: BrowserTab, field: Str) -> List<Text> {
  tab.type(field, typed)
  wait(1s)
  if tab.is_visible(css("dialog")) { return tab.texts(css("[role=option]")) }
  expect tab.value(field) == typed
  tab.texts(css(".row-link"))
}

test "a space, a joiner or a vowel sign in two halves doesn't hide a listed parent" {
  play(() => {
    Creche { office, photos, .. } = open_creche()
    (priya, gomathi) = ("ප්\u{200D}රියා", "க\u{BCB}மதி")
    _ = enrol(office, "Abi", "Rani", "Line 7")
    _ = enrol(office, "Nimal", "Kumari", "Line  2")
    _ = enrol(office, "Dilan", priya, "Line 3")
    _ = enrol(office, "Zara", gomathi, "Line 5")
    _ = enrol(office, "Ravi", "ශ්රියා", "Line 6")
    saved = office.send(Server.families.parents())

    (search, tab) = (each(Search.all), office.open_tab("/"))
    field = open(search, tab, photos.child_id)
    for (typed, parent, child) in [
      ("Line 7 ", Text("Rani (Line 7)"), "Abi"),
      ("line 2", "Kumari (Line 2)", "Nimal"),
      ("ප්රියා", "{priya} (Line 3)", "Dilan"),
      ("க\u{BC7}\u{BBE}மதி", "{gomathi} (Line 5)", "Zara"),
      ("ශ්\u{200D}රියා", "ශ්රියා (Line 6)", "Ravi"),
    ] {
      expect found_by(typed, tab, field) == [if search is :children { Text(child) } else { parent }]
    }

    expect found_by("Line 9", tab, field) == [] and office.send(Server.families.parents()) == saved
  })
}

test "however they were saved and are typed, whoever would be refused is found" {
  set_time_limit(3m)
  play(() => {
    seed = each(0..9)
    var rng = random.new(seed)
    Creche { office, photos, .. } = open_creche()
    (name, home) = (samples[seed % 3], samples[(seed + 1) % 3])
    _ = enrol(office, "Abi", retyped(name, edit rng), retyped(home, edit rng))
    (typed_name, typed_home) = (retyped(name, edit rng), retyped(home, edit rng))
    expect enrol(office, "Nila", typed_name, typed_home) fails e
      and e.message.contains("already listed")

    tab = office.open_tab("/")
    for search in Search.all {
      field = open(search, tab, photos.child_id)
      for typed in [copy typed_name, copy typed_home] {
        found = found_by(typed, tab, field)
        expect found.size == 1 and not ["Kavin", "Selvi (Line 4)"].has(found[0])
      }
    }
  })
}

test "the searches still ignore accents, and Children still takes words from several columns" {
  play(() => {
    Creche { office, photos, .. } = open_creche()
    _ = enrol(office, "Abi", "Renée ප්\u{200D}රියා", "Line 7")
    tab = office.open_tab("/")
    expect found_by("renee", tab, open(:enrolling, tab, photos.child_id)).size == 1
    field = open(:children, tab, photos.child_id)
    for typed in ["renee", "7 abi", "tamil ප්රියා"] { expect found_by(typed, tab, field) == ["Abi"] }
    expect found_by("kavin ප්රියා", tab, field) == []
    tab.click("Clear filters")
    expect tab.value(field) == "" and tab.texts(css(".row-link")) == ["Abi", "Kavin"]
  })
}
