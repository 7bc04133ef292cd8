import calls { Edit }
import test_tabs { css }
import server/scenarios { TestClient }
import ./creche {
  Creche, Estate, Item, Stop, add_medicine, move, new_child, new_section, new_sibling, open_creche,
  open_estate, rani, restart_with_clock_set_back, rewrite_tamil, right, script, wrong,
}
import ./main { play }
import ./sections

with scenarios

// Gives each section's Tamil rate and then its Sinhala one.
fn all_rates(office: TestClient) -> List<Text> {
  office.send(Server.understanding.overview())
    .map(it => "{it.rate.misunderstood}/{it.rate.parents}")
}

test "a parent counts once, whatever they go on to reply, in any language and for any child" {
  play(() => {
    Creche { office, ann, photos, .. } = open_creche()
    sister = Item { ..photos, child_id: new_sibling(ann, "Nila", "Selvi") }
    (first, expected) = each((right, "0/1"), (wrong, "1/1"))
    sister.reply(ann, first)
    sister.reply(ann, wrong)
    sister.set_aside(ann)
    sister.reply(ann, right, :sinhala)
    photos.reply(ann, wrong)
    photos.reply(ann, right)
    expect all_rates(office) == [expected, "0/0"]

    rewrite_tamil(office, photos.section_id, "Photos")
    photos.reply(ann, wrong)
    expect all_rates(office) == ["0/0", "0/0"]
  })
}

test "a first attempt stays the first after a restart with the clock set back" {
  play(() => {
    Creche { office, ann, photos, .. } = open_creche()
    sister = Item { ..photos, child_id: new_sibling(ann, "Nila", "Selvi") }
    photos.reply(ann, wrong)
    restart_with_clock_set_back(each(Stop.all))
    sister.reply(ann, right)
    expect sister.events(ann)[0].at < photos.events(ann)[0].at
    expect all_rates(office) == ["1/1", "0/0"]
  })
}

test "a no isn't an attempt, and a reply that comes after one may be the first" {
  play(() => {
    Creche { office, ann, photos, .. } = open_creche()
    photos.say_no(ann)
    expect all_rates(office) == ["0/0", "0/0"]
    photos.reply(ann, :unsure, :sinhala)
    expect all_rates(office) == ["0/0", "1/1"]
  })
}

test "saving a wording unchanged keeps its rate, and a retired section has none" {
  play(() => {
    Creche { office, ann, photos, .. } = open_creche()
    photos.reply(ann, wrong)
    same = Edit.of(script("Tamil Photos"), script("Tamil Photos"))
    _ = office.send(Server.sections.rewrite(photos.section_id, :tamil, same))
    expect all_rates(office) == ["1/1", "0/0"]
    office.send(Server.sections.set_retired(photos.section_id, true))
    expect all_rates(office).is_empty()
  })
}

// ## Through the page

// In Tamil, Photos is misunderstood by 4 of 6 parents, Walks by 1 of 1 and Naps by 0 of 1, and
// nobody has heard Meals. In Sinhala, one parent has heard Photos and understood it.
fn creche_with_replies() -> Creche {
  opened = open_creche()
  Creche { office, ann, photos, .. } = opened
  [_, walks, naps] = ["Meals", "Walks", "Naps"].map(name => Item {
    ..photos,
    section_id: new_section(office, name),
  }) else never

  walks.reply(ann, wrong)
  naps.reply(ann, right)
  for i, first in [right, :unsure, wrong, right, wrong, :other("My husband")] {
    item = Item { ..photos, child_id: new_child(ann, "Child {i}", "Parent {i}") }
    item.reply(ann, first)
    item.reply(ann, :listed("The supervisor"))
  }

  Item { ..photos, child_id: new_child(ann, "Nimal", "Kumari") }.reply(ann, right, :sinhala)
  opened
}

test "each language lists the most often misunderstood first, and those with too few last"
    with test_tabs {
  play(() => {
    Creche { office, ann, .. } = creche_with_replies()
    tab = office.open_tab("/understanding")
    expect tab.texts(css("#tamil h3")) == ["Photos", "Walks", "Naps", "Meals"]
    expect tab.texts(css("#tamil .percent")) == ["67%", "100%", "0%"]
    expect tab.texts(css("#tamil .share")) == [
      "Misunderstood by 4 of 6 parents",
      "Misunderstood by 1 of 1 parent",
      "Misunderstood by 0 of 1 parent",
      "No first attempts yet",
    ]

    expect tab.texts(css("#tamil .badge"))
      == ["Worth rewriting", "Too few to judge", "Too few to judge"]
    expect tab.attribute(css(".high .bar"), "style")?.contains("67%") == true
    expect tab.texts(css("#sinhala .percent")) == ["0%"]
    expect not ann.open_tab("/").is_visible("Understanding")
    expect ann.send(Server.understanding.overview()) fails e and e.kind is :forbidden
  })
}

test "a wording moves up with its fifth first attempt, even if nobody misunderstood it"
    with test_tabs {
  play(() => {
    Creche { office, ann, photos, .. } = open_creche()
    walks = new_section(office, "Walks")
    photos.reply(ann, wrong)
    (parents, expected) = each((4, ["Photos", "Walks"]), (5, ["Walks", "Photos"]))
    for i in 0..parents {
      Item { child_id: new_child(ann, "Abi", "Parent {i}"), section_id: walks }.reply(ann, right)
    }

    expect office.open_tab("/understanding").texts(css("#tamil h3")).join(" ") == expected.join(" ")
  })
}

test "of two wordings at the same percentage, the one that more parents heard is first"
    with test_tabs {
  play(() => {
    estate = open_estate()
    Estate { office, ann, photos, walks, .. } = copy estate
    children = List.filled_by(12, i => new_child(ann, "Abi", "Parent {i}"))
    for (item, misunderstood, parents) in [
      (photos, 2, 6),
      (walks, 4, 12),
      (add_medicine(estate), 1, 8),
    ] {
      for i, child_id in children[..parents] {
        Item { ..item, child_id }.reply(ann, if i < misunderstood { wrong } else { right })
      }
    }

    expect office.open_tab("/understanding").texts(css("#tamil :is(h3, .percent, .badge)"))
      == ["Walks", "33%", "Worth rewriting", "Photos", "33%", "Worth rewriting", "Medicine", "13%"]
  })
}

test "a change of parent alters no rate, and each parent still counts once" with test_tabs {
  play(() => {
    Estate { office, ann, selvi, photos, walks, malas_photos, .. } = open_estate()
    photos.reply(ann, wrong)
    move(office, [copy photos], :unlisted(rani))
    expect all_rates(office) == ["1/1", "0/0", "0/0", "0/0"]
    photos.reply(ann, right, :sinhala)
    expect all_rates(office) == ["1/1", "0/1", "0/0", "0/0"]
    move(office, [copy malas_photos], :listed(photos.parent_id(ann)))
    malas_photos.reply(ann, wrong, :sinhala)
    move(office, [copy photos], :listed(selvi))
    photos.reply(ann, right)
    for i, first in [wrong, right, wrong, right, right] {
      Item { ..walks, child_id: new_child(ann, "Abi", "Parent {i}") }.reply(ann, first)
    }

    expect all_rates(office) == ["1/1", "0/1", "2/5", "0/0"]
    expect office.open_tab("/understanding").texts(css("#tamil h3")) == ["Walks", "Photos"]
  })
}

test "a rate of 100% is on one line, like any other" with test_tabs {
  play(() => {
    tab = creche_with_replies().office.open_tab("/understanding")
    tab.resize(each(1280, 390), 800)
    height = tab.bounding_box(css(".percent", text: "67%")).height
    expect tab.bounding_box(css(".percent", text: "100%")).height == height
    expect not tab.overflows_horizontally(css(".percent"))
  })
}

test "a supervisor sees what parents said, rewrites the section, and keeps the old rate"
    with test_tabs {
  play(() => {
    tab = creche_with_replies().office.open_tab("/understanding")
    tab.click("Rewrite: Photos, Tamil")
    expect tab.texts(css(".mistakes div"))
      == ["The manager", "Doesn't know", "In their own words: My husband"]
    expect tab.texts(css(".mistakes b")) == ["2", "1", "1"]

    tab.type("Words to read aloud", "You choose.")
    tab.click("Save as a new version")
    expect tab.texts(css("article h2")) == ["Version 2", "Version 1"]
    expect tab.texts(css(".share")) == ["No first attempts yet", "Misunderstood by 4 of 6 parents"]
    tab.click("What has changed since")
    expect tab.has_text(css("details"), "You choose")

    tab.click("Understanding")
    expect tab.texts(css("#tamil h3 + span")) == ["Version 2"]
    expect tab.texts(css("#tamil .percent")) == ["100%", "0%"]
  })
}
