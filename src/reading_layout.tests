// The reading screen fits each device, and its buttons stay where they were.
import test_tabs { BrowserTab, css }
import server/scenarios { TestClient }
import ./account { joined, supervisor }
import ./creche {
  Creche, Item, move, new_child, new_section, open_creche, rewrite_tamil, right, wrong,
}
import ./families { ParentDetails }
import ./in_view { Device, laptop, phone, tap_same_spot }
import ./main { play }
import ./screens { reading_address, sit_down }
import ./sections
import ./suggested

with scenarios, test_tabs

// Opens Kavin's "Emergency treatment", with the sounds in English letters.
fn open_first_suggested(office: TestClient, ann: TestClient) -> (Item, BrowserTab) {
  office.send(Server.sections.add_suggested())
  section_id = office.send(Server.sections.list())[0].id
  item = Item { child_id: new_child(ann, "Kavin", "Selvi"), section_id }
  tab = sit_down(ann, item)
  tab.click("Show the sounds in English letters")
  (item, tab)
}

// Nothing runs off the side or out of its button, and the words have the room that a phone gives.
fn expect_fit(tab: BrowserTab, width: Int) {
  tab.resize(width, 1280)
  expect not tab.overflows_horizontally(css("html"))
  expect not tab.overflows_horizontally(css("main :is(button, .button, .badge, .card)"))
  boxes = tab.bounding_boxes(css("main :is(button, a, label, .badge)"))
  expect boxes.all(it => it.x >= 0.0 and it.x + it.width <= F64(width))
  if width >= 390 and tab.is_visible(css(".card > .spoken")) {
    expect tab.bounding_boxes(css(".card > .spoken")).all(it => it.width >= 324.0)
  }
}

test "on a phone, a tablet or a laptop, the words have room and both answers are whole" {
  set_time_limit(3m)
  play(() => {
    (item, tab) = open_first_suggested(supervisor(), joined("Ann"))
    tab.visit("{reading_address(item)}?lang={each("en", "ta", "si")}")
    for width in [800, 320, 390, 768, 769, 844, 1024, 1280] {
      expect_fit(tab, width)
      expect tab.count(css(".answers button")) == 2 and tab.texts(css("main nav a")).size == 4
    }
  })
}

// Both sides of each width at which the layout changes, and some between.
const widths = [320, 360, 390, 480, 600, 768, 769, 844, 960, 1024, 1047, 1048, 1100, 1280, 1920]

test "at every stage and width, the reading screen fits, even with the longest names" {
  set_time_limit(5m)
  play(() => {
    (office, ann, bo) = (supervisor(), joined("Ann"), joined("Bo"))
    long = "W".repeat(90)
    item = Item { child_id: new_child(ann, long, long), section_id: new_section(office, long) }
    _ = new_section(office, "Walks")
    tab = sit_down(office, item)
    tab.click("Show the sounds in English letters")
    tab.visit("{reading_address(item)}?lang={each("en", "ta", "si")}")
    for stage in 0..7 {
      match stage {
        0 => tab.click(css(".pair label:last-child"))
        1 => item.reply(ann, wrong)
        2 => item.reply(ann, right)
        3 => item.say_yes(ann)
        4 => item.witness(bo, :yes)
        5 => move(office, [copy item], :unlisted(ParentDetails {
          name: long,
          home: long,
          language: :sinhala,
        }))
        else => {
          item.say_no(ann)
          tab.reload()
        }
      }

      scenarios.wait(2s)
      for width in widths { expect_fit(tab, width) }
    }
  })
}

test "no other screen runs off the side, beside the menu or on the smallest phone" {
  set_time_limit(5m)
  play(() => {
    (office, ann) = (supervisor(), joined("Ann"))
    (item, _) = open_first_suggested(office, ann)
    item.reply(ann, :unsure)
    item.say_no(ann)
    tab = office.open_tab("/")
    language = each("en", "ta", "si")
    paths: List<Text> = [
      "/",
      "/witness",
      "/permissions",
      "/understanding",
      "/sections",
      "/sections/new",
      "/people",
      "/account",
      "/sections/{item.section_id}/tamil",
      "/children/{item.child_id}",
    ]
    var spilled = List<Text>()
    for path in paths {
      tab.visit("{path}?lang={language}")
      for width in [320, 390, 769, 800] {
        tab.resize(width, 800)
        if tab.overflows_horizontally(css("html")) { spilled.push("{path} at {width}") }
      }
    }

    expect spilled == []
  })
}

type Place = top | middle | foot

// Scrolls "Record the reply" as near to that place as it will go, and leaves the pointer on it.
fn aim_at_reply_button(tab: BrowserTab, device: Device, place: Place) {
  (top, foot) = device.clear_part(tab)
  button = tab.bounding_box("Record the reply")
  wanted = match place {
    :top => top
    :middle => (top + foot - button.height) / 2.0
    :foot => foot - button.height
  }

  tab.hover("Record the reply")
  tab.scroll_by("Record the reply", 0.0, tab.bounding_box("Record the reply").y - wanted)
  tab.hover("Record the reply")
}

test "a slow second tap on the reply's button records nothing, and a yes then takes one tap" {
  set_time_limit(3m)
  play(() => {
    ann = joined("Ann")
    (item, tab) = open_first_suggested(supervisor(), ann)
    if each(true, false) { tab.click("Show the sounds in English letters") }
    device = each(phone, laptop)
    device.hold(tab)
    correct = suggested.all()[0].tamil.right_reply
    tab.click(css("label", showing: correct))
    aim_at_reply_button(tab, device, each(Place.all))
    for pause in [700ms, 5s, 1s] {
      tap_same_spot(tab)
      scenarios.wait(pause)
    }

    expect item.events(ann).map(it => it.what) == [:asked(:tamil, :listed(correct), true)]
    tab.click("Record a yes")
    expect item.progress(ann).stage == :waiting(:yes)
  })
}

// Each of these puts something in the question's step that a reply then takes away.
type Before = unread | misunderstood | rewritten | rewritten_after_slip

test "whatever a reply changes on the screen, no button comes to where its button was" {
  set_time_limit(5m)
  play(() => {
    Creche { office, ann, photos, .. } = open_creche()
    (before, choice) = (each(Before.all), each("The parent", "The manager", "Said something else"))
    tab = ann.open_tab("/")
    for i, device in [phone, laptop, Device { width: 320, height: 560 }] {
      for place in Place.all {
        name = "Walk {i} {place.name}"
        item = Item { ..photos, section_id: new_section(office, name) }
        if before is :misunderstood | :rewritten_after_slip { item.reply(ann, wrong) }
        device.hold(tab)
        tab.visit(reading_address(item))
        if before is :rewritten | :rewritten_after_slip {
          rewrite_tamil(office, item.section_id, name)
          scenarios.wait(2s)
        }

        tab.click(css("label", text: choice))
        if choice == "Said something else" { tab.type("In their own words", "My husband") }
        aim_at_reply_button(tab, device, place)
        spot = tab.bounding_box("Record the reply")
        tap_same_spot(tab)
        scenarios.wait(5s)
        expect item.progress(ann).stage
          == if choice == "The parent" { :understood } else { :misunderstood }

        // The answers stay below the spot, so a tap that's a little off can't reach them either.
        expect tab.bounding_boxes(css(".answers button"))
          .all(it => it.y > spot.y + 2.0 * spot.height)
        expect not tab.bounding_boxes(css("main button:enabled")).any(it => it.overlaps(spot))
      }
    }
  })
}
