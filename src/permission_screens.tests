// Permissions says which section its lists are for.
import test_tabs { BrowserTab, css }
import server/scenarios
import ./account { joined, supervisor }
import ./creche { Creche, Item, new_child, new_section, open_creche }
import ./in_view { Device, phone }
import ./main { play }
import ./sections
import ./suggested

with scenarios, test_tabs

const chosen_tab = "[role=tab][aria-selected=true]"

// The section's whole name is in view above the lists, and so is its tab, which alone is marked.
fn expect_named(tab: BrowserTab, device: Device, name: Str) {
  heading = css("main h2", text: name)
  expect tab.is_visible(heading) and device.shows_all_of(tab, heading)
  expect tab.bounding_box(heading).y < tab.bounding_box(css(".unsettled li:last-child")).y
  expect tab.texts(css(chosen_tab)) == [name] and device.shows_all_of(tab, css(chosen_tab))
}

test "on a phone, Photographs heads its lists after a reload, and after Back" {
  play(() => {
    (office, ann, bo) = (supervisor(), joined("Ann"), joined("Bo"))
    office.send(Server.sections.add_suggested())
    child_id = new_child(ann, "Kavin", "Selvi")
    _ = new_child(ann, "Nimal", "Kumari")
    items = office.send(Server.sections.list()).map(it => Item { child_id, section_id: it.id })
    for item in items[..3] { item.say_no(ann) }
    items[3].reply(ann, :listed(suggested.all()[3].tamil.right_reply))
    items[3].say_yes(ann)
    items[3].witness(bo, :yes)

    tab = ann.open_tab("/permissions")
    phone.hold(tab)
    tab.click("Photographs")
    tab.reload()
    expect_named(tab, phone, "Photographs")
    tab.click("Kavin")
    tab.back()
    expect_named(tab, phone, "Photographs")
    expect tab.texts(css(".allowed a")) == ["Kavin"]
  })
}

// Adds seven sections after Photos, and returns the last one's id.
fn add_sections(office: scenarios.TestClient, last_name: Str) -> Text {
  for i in 2..8 { _ = new_section(office, "Consent number {i}") }
  new_section(office, last_name)
}

table title_in(language: Str, name: Str) -> Text {
  "ta" | _ => "Tamil {name}"
  "si" | _ => "Sinhala {name}"
  _    | _ => name
}

test "the last of eight sections is named at its address, however long its name is" {
  set_time_limit(3m)
  play(() => {
    Creche { office, ann, .. } = open_creche()
    name = each("Outings", "Outings {"far away ".repeat(5)}{"W".repeat(38)}")
    id = add_sections(office, name)
    tab = ann.open_tab("/")
    for device in [Device { width: 320, height: 640 }, Device { width: 1100, height: 800 }] {
      device.hold(tab)
      for language in ["en", "ta", "si"] {
        tab.visit("/permissions?section={id}&lang={language}")
        expect_named(tab, device, title_in(language, name))
        expect not tab.overflows_horizontally(css("html"))
      }
    }
  })
}

type Upset = scrolled | back_to_scrolled | reloaded | turned | put_into_tamil | moved | keyed

test "whatever happens on a long list, its section's name and tab stay in view" {
  set_time_limit(3m)
  play(() => {
    Creche { office, ann, photos, .. } = open_creche()
    id = add_sections(office, "Outings")
    for i in 10..30 { _ = new_child(ann, "Child {i}", "Parent {i}") }
    tab = ann.open_tab("/permissions?section={id}")
    for upset in Upset.all {
      Device { width: if upset is :turned { 1280 } else { 390 }, height: 800 }.hold(tab)
      tab.visit("/permissions?section={id}&lang=en")
      tab.scroll_by(css(".allowed"), 0.0, 2000.0)
      match upset {
        :scrolled => {}
        :back_to_scrolled => {
          tab.click("Child 29")
          tab.back()
          expect phone.shows_all_of(tab, "Child 29")
        }
        :reloaded => tab.reload()
        :turned => phone.hold(tab)
        :put_into_tamil => {
          tab.click("Account menu")
          tab.click("தமிழ்")
        }
        :moved => office.send(Server.sections.move(id, photos.section_id))
        :keyed => tab.press_in(css(chosen_tab), "end")
      }

      scenarios.wait(2s)
      expect_named(tab, phone, match upset {
        :put_into_tamil => "Tamil Outings"
        :keyed => "Consent number 7"
        else => "Outings"
      })
    }
  })
}

// A phone's window changes height as it's scrolled, when the address bar slides away.
test "keeping the tab in view doesn't lose someone's place in the lists" {
  play(() => {
    ann = open_creche().ann
    for i in 10..30 { _ = new_child(ann, "Child {i}", "Parent {i}") }
    tab = ann.open_tab("/permissions")
    width = each(390, 1280)
    tab.resize(width, 800)
    tab.scroll_by(css(".allowed"), 0.0, 700.0)
    place = tab.bounding_box("Child 15")
    tab.resize(width, 850)
    expect tab.bounding_box("Child 15") == place
  })
}
