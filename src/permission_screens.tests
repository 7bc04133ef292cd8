// Permissions says which section its lists are for.
import test_tabs { BrowserTab, css }
import server/scenarios
import ./account { joined, supervisor }
import ./creche { Item }
import ./families { new_child }
import ./in_view { Device, phone }
import ./main { play }
import ./sections
import ./suggested

with scenarios, test_tabs

const chosen_tab = "[role=tab][aria-selected=true]"

// The section's whole name is in view above the lists, and so is its tab, which alone is marked.
fn expect_named(tab: BrowserTab, device: Device, name: Str) {
  heading = css("main h2", text: name)
  expect tab.is_visible(heading) and device.shows_all_of(tab, heading)
  expect tab.bounding_box(heading).y < tab.bounding_box(css(".unsettled li:last-child")).y
  expect tab.texts(css(chosen_tab)) == [name] and device.shows_all_of(tab, css(chosen_tab))
}

test "on a phone, Photographs heads its lists after a reload, and after Back" {
  play(() => {
    (office, ann, bo) = (supervisor(), joined("Ann"), joined("Bo"))
    office.send(Server.sections.add_suggested())
    child_id = new_child(ann, "Kavin", "Selvi")
    _ = new_child(ann, "Nimal", "Kumari")
    items = office.send(Server.sections.list()).map(it => Item { child_id, section_id: it.id })
    for item in items[..3] { item.say_no(ann) }
    items[3].reply(ann, :listed(suggested.all()[3].tamil.right_reply))
    items[3].say_yes(ann)
    items[3].witness(bo, :yes)

    tab = ann.open_tab("/permissions")
    phone.hold(tab)
    tab.click("Photographs")
    tab.reload()
    expect_named(tab, phone, "Photographs")
    tab.click("Kavin")
    tab.back()
    expect_named(tab, phone, "Photographs")
    expect tab.texts(css(".allowed a")) == ["Kavin"]
  })
}
