// The three lists on Permissions, and the section that they're for.
import test_tabs { BrowserTab, css }
import server/scenarios
import ./account { joined, supervisor }
import ./creche {
  Creche, Estate, Item, busy_creche, move, new_child, new_namesake, new_section, new_sibling,
  open_creche, open_estate, rani, restart,
}
import ./in_view { Device, phone }
import ./main { play }
import ./screens { take_a_look }
import ./sections
import ./suggested

with scenarios, test_tabs

// ## Who is in each list

test "only a witnessed yes is listed as a permission, and a no needs no witness to count" {
  play(() => {
    Creche { office, ann, photos, .. } = busy_creche()
    _ = new_section(office, "Walks")
    tab = ann.open_tab("/permissions")
    expect tab.texts(css(".allowed a")) == ["Kavin"] and tab.texts(css(".refused a")) == ["Dilan"]
    expect tab.texts(css(".unsettled a")) == ["Abi", "Mala", "Nimal", "Ravi"]
    expect tab.texts(css(".count")) == ["1", "1", "4"]
    expect tab.has_text(css(".allowed h2"), "Has permission")
    expect tab.has_text(css(".refused h2"), "The parent said no")
    expect tab.has_text(css(".unsettled h2"), "No permission yet")
    expect tab.texts(css(".allowed small")) == ["Selvi (Line 4)"]
    tab.click("Walks")
    expect tab.texts(css(".count")) == ["0", "0", "6"]

    tab.click("Photos")
    photos.say_no(office)
    expect scenarios.becomes_true(15s, () => tab.texts(css(".refused a")) == ["Dilan", "Kavin"])
  })
}

const yes_is_waiting = "A yes is waiting for a witness"

test "a witnessed no stands on every screen until a later yes is witnessed" {
  play(() => {
    Creche { ann, bo, photos, .. } = open_creche()
    mala = Item { ..photos, child_id: new_sibling(ann, "Mala", "Selvi") }
    photos.say_no(ann)
    photos.witness(bo, :no)
    photos.agree(ann)
    if each(false, true) { restart() }

    tab = ann.open_tab("/permissions")
    expect tab.texts(css(".refused a")) == ["Kavin"] and tab.texts(css(".unsettled a")) == ["Mala"]
    expect tab.texts(css(".refused .badge")) == [yes_is_waiting]
    tab.visit("/")
    expect tab.attribute(css(".mark.danger"), "aria-label") == "Photos: No, witnessed"
    expect tab.texts(css(".stats dd")) == ["1", "1", "0"]
    tab.visit("/children/{photos.child_id}")
    expect tab.texts(css("article .badge")) == ["No, witnessed", yes_is_waiting]
    expect tab.is_visible("Waiting for a witness")

    photos.witness(bo, :yes)
    mala.agree(ann)
    tab.visit("/permissions")
    expect tab.texts(css(".allowed a")) == ["Kavin"] and tab.texts(css(".unsettled a")) == ["Mala"]
    expect tab.texts(css("section .badge")) == ["Yes, needs a witness"]
  })
}

test "an unwitnessed no stands too, and is offered again only once the yes is set aside" {
  play(() => {
    Creche { ann, bo, photos, .. } = open_creche()
    photos.say_no(ann)
    photos.agree(ann)
    (lists, queue) = (ann.open_tab("/permissions"), bo.open_tab("/witness"))
    expect lists.texts(css(".refused a")) == ["Kavin"] and lists.is_visible(yes_is_waiting)
    expect queue.texts(css("article .badge")) == ["Yes, needs a witness"]

    take_a_look()
    queue.click("They didn't say yes")
    queue.click("Set it aside")
    lists.reload()
    expect lists.texts(css(".refused a")) == ["Kavin"] and not lists.is_visible(yes_is_waiting)
    expect queue.texts(css("article button")) == ["I heard them say no"]
  })
}

test "word of a waiting yes fits its list in every language" {
  play(() => {
    Creche { ann, photos, .. } = open_creche()
    photos.say_no(ann)
    photos.agree(ann)
    tab = ann.open_tab("/permissions?lang={each("ta", "si", "en")}")
    expect tab.count(css(".refused .badge")) == 1
      and not tab.overflows_horizontally(css(".refused"))
  })
}

test "the lists say which of two namesakes has permission" {
  play(() => {
    Creche { ann, bo, photos, .. } = open_creche()
    photos.give_permission(ann, bo)
    Item { ..photos, child_id: new_namesake(ann) }.say_no(ann)
    tab = ann.open_tab("/permissions")
    expect tab.has_text(css(".allowed"), "Line 4") and tab.has_text(css(".refused"), "Line 9")
  })
}

test "an earlier parent's no ends a permission at once, and the lists say whose it is" {
  play(() => {
    Estate { office, ann, bo, selvi, photos, walks, .. } = open_estate()
    move(office, [copy photos], :unlisted(rani))
    photos.give_permission(ann, bo)
    photos.say_no_as(bo, selvi)
    walks.say_no_as(bo, selvi)
    walks.say_no(bo)

    tab = ann.open_tab("/permissions")
    expect tab.texts(css(".allowed a")) == [] and tab.texts(css(".refused a")) == ["Kavin"]
    expect tab.texts(css(".refused small"))
      == ["Selvi (Line 4) said no.", "Rani (Line 7) now answers for this child."]
    tab.click("Walks")
    expect tab.texts(css(".refused small")) == ["Rani (Line 7)"]

    // Ann read to Rani, but this no is on a reading of its own.
    expect photos.witness(bo, :no) fails e and e.kind is :forbidden
    photos.witness(ann, :no)
    expect photos.say_yes(ann) fails e and e.message.contains("read the section again")
    photos.give_permission(ann, bo)
    tab.visit("/permissions")
    expect tab.texts(css(".allowed a")) == ["Kavin"]
    expect tab.texts(css(".allowed small")) == ["Rani (Line 7)"]
  })
}

test "word of an earlier parent's no fits its list in every language" {
  play(() => {
    Estate { office, ann, photos, .. } = open_estate()
    photos.say_no(ann)
    move(office, [photos], :unlisted(rani))
    tab = ann.open_tab("/permissions?lang={each("ta", "si", "en")}")
    expect tab.count(css(".refused small")) == 2 and not tab.overflows_horizontally(css(".refused"))
  })
}

test "each count stays beside its heading" {
  play(() => {
    tab = busy_creche().ann.open_tab("/permissions?lang={each("en", "ta", "si")}")
    for width in [1100, 1280, 900, 390] {
      tab.resize(width, 800)
      for group in ["allowed", "refused", "unsettled"] {
        words = tab.bounding_box(css(".{group} h2 span:first-child"))
        count = tab.bounding_box(css(".{group} .count"))
        expect count.x >= words.x + words.width and count.y < words.y + words.height
        expect not tab.overflows_horizontally(css(".{group} h2"))
      }
    }
  })
}

// ## Which section they're for

test "if the chosen section is retired, another's permissions don't take its place" {
  play(() => {
    Creche { office, ann, bo, photos } = open_creche()
    photos.give_permission(ann, bo)
    medicine = new_section(office, "Medicine")
    tab = ann.open_tab("/permissions")
    tab.click("Medicine")
    office.send(Server.sections.set_retired(medicine, true))
    scenarios.wait(15s)
    expect tab.texts(css(".allowed a")) == []
    expect tab.is_visible("This section is no longer on the form.")

    tab.click("Sections")
    expect tab.texts(css(".allowed a")) == ["Kavin"]
  })
}

// Kavin's mother said no to Photos, which is the first section, and yes to Walks.
fn creche_with_mixed_answers() -> Creche {
  opened = open_creche()
  Creche { office, ann, bo, photos } = opened
  walks = Item { ..photos, section_id: new_section(office, "Walks") }
  photos.say_no(ann)
  walks.give_permission(ann, bo)
  opened
}

test "the lists stay with the section that they opened at, when another is put first" {
  play(() => {
    Creche { office, ann, photos, .. } = creche_with_mixed_answers()
    tab = ann.open_tab("/permissions")
    office.send(Server.sections.move(photos.section_id, none))
    scenarios.wait(15s)
    expect tab.texts(css(".allowed a")) == [] and tab.texts(css(".refused a")) == ["Kavin"]
  })
}

test "Back leaves the lists, though opening them put their section in the address" {
  play(() => {
    Creche { ann, photos, .. } = open_creche()
    tab = ann.open_tab("/witness")
    tab.click("Permissions")
    scenarios.wait(1s)
    expect tab.address() == "/permissions?section={photos.section_id}"
    tab.back()
    expect tab.address() == "/witness"
  })
}

type Meanwhile = moved_first | moved_last | retired | reloaded | put_into_tamil

test "only choosing a section changes which one the lists are for" {
  play(() => {
    Creche { office, ann, photos, .. } = creche_with_mixed_answers()
    meals = new_section(office, "Meals")
    tab = ann.open_tab("/permissions")
    is_clicked = each(false, true)
    if is_clicked { tab.click("Walks") }
    shown = office.send(Server.sections.list())[if is_clicked { 1 } else { 0 }].id
    listed = (tab.texts(css(".allowed a")), tab.texts(css(".refused a")))
    expect listed == if is_clicked { (["Kavin"], []) } else { ([], ["Kavin"]) }

    meanwhile = each(Meanwhile.all)
    match meanwhile {
      :moved_first | :reloaded => office.send(Server.sections.move(meals, photos.section_id))
      :moved_last => office.send(Server.sections.move(shown, none))
      :retired => office.send(Server.sections.set_retired(shown, true))
      :put_into_tamil => {
        tab.click("Account menu")
        tab.click("தமிழ்")
      }
    }

    if meanwhile is :reloaded { tab.reload() }
    scenarios.wait(15s)
    expect (tab.texts(css(".allowed a")), tab.texts(css(".refused a")))
      == if meanwhile is :retired { ([], []) } else { listed }
  })
}

// ## Keeping its name in view

const chosen_tab = "[role=tab][aria-selected=true]"

// The section's whole name is in view above the lists, and so is its tab, which alone is marked.
fn expect_named(tab: BrowserTab, device: Device, name: Str) {
  heading = css("main h2", text: name)
  expect tab.is_visible(heading) and device.shows_all_of(tab, heading)
  expect tab.bounding_box(heading).y < tab.bounding_box(css(".unsettled li:last-child")).y
  expect tab.texts(css(chosen_tab)) == [name] and device.shows_all_of(tab, css(chosen_tab))
}

test "on a phone, Photographs heads its lists after a reload, and after Back" {
  play(() => {
    (office, ann, bo) = (supervisor(), joined("Ann"), joined("Bo"))
    office.send(Server.sections.add_suggested())
    child_id = new_child(ann, "Kavin", "Selvi")
    _ = new_child(ann, "Nimal", "Kumari")
    items = office.send(Server.sections.list()).map(it => Item { child_id, section_id: it.id })
    for item in items[..3] { item.say_no(ann) }
    items[3].reply(ann, :listed(suggested.all()[3].tamil.right_reply))
    items[3].say_yes(ann)
    items[3].witness(bo, :yes)

    tab = ann.open_tab("/permissions")
    phone.hold(tab)
    tab.click("Photographs")
    tab.reload()
    expect_named(tab, phone, "Photographs")
    tab.click("Kavin")
    tab.back()
    expect_named(tab, phone, "Photographs")
    expect tab.texts(css(".allowed a")) == ["Kavin"]
  })
}

// Adds seven sections after Photos, and returns the last one's id.
fn add_sections(office: scenarios.TestClient, last_name: Str) -> Text {
  for i in 2..8 { _ = new_section(office, "Consent number {i}") }
  new_section(office, last_name)
}

table title_in(language: Str, name: Str) -> Text {
  "ta" | _ => "Tamil {name}"
  "si" | _ => "Sinhala {name}"
  _    | _ => name
}

test "the last of eight sections is named at its address, however long its name is" {
  set_time_limit(3m)
  play(() => {
    Creche { office, ann, .. } = open_creche()
    name = each("Outings", "Outings {"far away ".repeat(5)}{"W".repeat(38)}")
    id = add_sections(office, name)
    tab = ann.open_tab("/")
    for device in [Device { width: 320, height: 640 }, Device { width: 1100, height: 800 }] {
      device.hold(tab)
      for language in ["en", "ta", "si"] {
        tab.visit("/permissions?section={id}&lang={language}")
        expect_named(tab, device, title_in(language, name))
        expect not tab.overflows_horizontally(css("html"))
      }
    }
  })
}

type Upset = scrolled | back_to_scrolled | reloaded | turned | put_into_tamil | moved | keyed

test "whatever happens on a long list, its section's name and tab stay in view" {
  set_time_limit(3m)
  play(() => {
    Creche { office, ann, photos, .. } = open_creche()
    id = add_sections(office, "Outings")
    for i in 10..30 { _ = new_child(ann, "Child {i}", "Parent {i}") }
    tab = ann.open_tab("/permissions?section={id}")
    for upset in Upset.all {
      Device { width: if upset is :turned { 1280 } else { 390 }, height: 800 }.hold(tab)
      tab.visit("/permissions?section={id}&lang=en")
      tab.scroll_by(css(".allowed"), 0.0, 2000.0)
      match upset {
        :scrolled => {}
        :back_to_scrolled => {
          tab.click("Child 29")
          tab.back()
          expect phone.shows_all_of(tab, "Child 29")
        }
        :reloaded => tab.reload()
        :turned => phone.hold(tab)
        :put_into_tamil => {
          tab.click("Account menu")
          tab.click("தமிழ்")
        }
        :moved => office.send(Server.sections.move(id, photos.section_id))
        :keyed => tab.press_in(css(chosen_tab), "end")
      }

      scenarios.wait(2s)
      expect_named(tab, phone, match upset {
        :put_into_tamil => "Tamil Outings"
        :keyed => "Consent number 7"
        else => "Outings"
      })
    }
  })
}

// A phone's window changes height as it's scrolled, when the address bar slides away.
test "keeping the tab in view doesn't lose someone's place in the lists" {
  play(() => {
    ann = open_creche().ann
    for i in 10..30 { _ = new_child(ann, "Child {i}", "Parent {i}") }
    tab = ann.open_tab("/permissions")
    width = each(390, 1280)
    tab.resize(width, 800)
    tab.scroll_by(css(".allowed"), 0.0, 700.0)
    place = tab.bounding_box("Child 15")
    tab.resize(width, 850)
    expect tab.bounding_box("Child 15") == place
  })
}
