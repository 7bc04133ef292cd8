// The reading screen fits each device, and its buttons stay where they were.
import test_tabs { BrowserTab, css }
import server/scenarios { TestClient }
import ./account { joined, supervisor }
import ./creche { Item }
import ./families { new_child }
import ./in_view { Device }
import ./main { play }
import ./sections

with scenarios, test_tabs

// Opens Kavin's "Emergency treatment", with the sounds in English letters.
fn open_first_suggested(office: TestClient, ann: TestClient) -> (Item, BrowserTab) {
  office.send(Server.sections.add_suggested())
  section_id = office.send(Server.sections.list())[0].id
  item = Item { child_id: new_child(ann, "Kavin", "Selvi"), section_id }
  tab = ann.open_tab(address_of(item))
  tab.click("Show the sounds in English letters")
  (item, tab)
}

fn address_of(item: Item) -> Text { "/children/{item.child_id}/{item.section_id}" }

// Nothing runs off the side or out of its button, and the words have the room that a phone gives.
fn expect_fit(tab: BrowserTab, width: Int) {
  tab.resize(width, 1280)
  expect not tab.overflows_horizontally(css("html"))
  expect not tab.overflows_horizontally(css("main :is(button, .button, .badge, .card)"))
  boxes = tab.bounding_boxes(css("main :is(button, a, label, .badge)"))
  expect boxes.all(it => it.x >= 0.0 and it.x + it.width <= F64(width))
  if width >= 390 and tab.is_visible(css(".card > .spoken")) {
    expect tab.bounding_boxes(css(".card > .spoken")).all(it => it.width >= 324.0)
  }
}

test "on a phone, a tablet or a laptop, the words have room and both answers are whole" {
  set_time_limit(3m)
  play(() => {
    (item, tab) = open_first_suggested(supervisor(), joined("Ann"))
    tab.visit("{address_of(item)}?lang={each("en", "ta", "si")}")
    for width in [800, 320, 390, 768, 769, 844, 1024, 1280] {
      expect_fit(tab, width)
      expect tab.count(css(".answers button")) == 2 and tab.texts(css("main nav a")).size == 4
    }
  })
}
