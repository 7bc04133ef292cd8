// These use the screen on which a section is read aloud.
import test_tabs { BrowserTab, css }
import server/scenarios { TestClient, becomes_true, wait }
import ./creche {
  Creche, Estate, Item, add_medicine, move, new_child, new_section, open_creche, open_estate, rani,
  rewrite_tamil, right, wrong,
}
import ./families { ParentDetails }
import ./main { play }
import ./screens { reading_address, sit_down }
import ./sections
import ./understanding

with scenarios, test_tabs

fn reply(tab: BrowserTab, label: Str) {
  tab.click(css("label", text: label))
  tab.click("Record the reply")
}

test "a caregiver reads, explains again, records a yes, and goes on to the next section" {
  play(() => {
    Creche { office, ann, photos, .. } = open_creche()
    _ = new_section(office, "Walks")
    tab = ann.open_tab("/")
    tab.click("Kavin")
    tab.click("Read aloud")
    expect tab.is_visible("Reading to Selvi (Line 4), for Kavin")
      and tab.is_visible("This is about Tamil Photos.")
    expect tab.texts(css(".choice [lang=ta]")) == ["The manager", "The parent", "The supervisor"]
    expect tab.is_disabled("Record a yes") and not tab.is_visible("It's up to you.")

    reply(tab, "The manager")
    expect tab.is_disabled("Record a yes") and tab.is_visible("It's up to you.")
    expect tab.is_disabled("Record the reply")
    tab.click("Said something else")
    tab.type("In their own words", "My husband")
    tab.click("Record the reply")
    reply(tab, "The parent")
    tab.click("Record a yes")
    tab.click("Next section")

    expect tab.is_visible("This is about Tamil Walks.") and tab.is_disabled("Record a yes")
    expect tab.attribute(css("[aria-current] .mark"), "aria-label") == "Walks: Not read yet"
    expect tab.attribute(css(".mark.warning"), "aria-label") == "Photos: Yes, needs a witness"
    tab.click("Record a no")
    tab.click("See the whole form")
    expect tab.texts(css("article .badge")) == ["Yes, needs a witness", "No, needs a witness"]
    expect tab.texts(css("q")) == ["The manager", "My husband", "The parent"]
  })
}

test "the next section is the next one that has no answer" {
  play(() => {
    estate = open_estate()
    Estate { ann, photos, walks, .. } = copy estate
    medicine = add_medicine(estate)
    walks.say_no(ann)
    tab = sit_down(ann, photos)
    tab.click("Record a no")
    tab.click("Next section")
    expect tab.address() == reading_address(medicine) and tab.texts(css("h1")) == ["Medicine"]
  })
}

test "the last section leads to the form, which leads to the first that has no answer" {
  play(() => {
    estate = open_estate()
    tab = sit_down(estate.ann, add_medicine(estate))
    tab.click("Record a no")
    expect not tab.is_visible("Next section")
    tab.click("See the whole form")
    tab.click("Read aloud")
    expect tab.address() == reading_address(estate.photos) and tab.texts(css("h1")) == ["Photos"]
  })
}

test "a section opens in the parent's language, and a reply is saved in the one that was read" {
  play(() => {
    Creche { ann, photos, .. } = open_creche()
    tab = sit_down(ann, Item { ..photos, child_id: new_child(ann, "Nimal", "Kumari", :sinhala) })
    expect tab.is_visible("This is about Sinhala Photos.")
    tab.click("Tamil")
    reply(tab, "Doesn't know")
    tab.click("Nimal")
    expect tab.texts(css(".heard")) == ["This is about Tamil Photos."]
  })
}

test "a parent takes back their yes, and later agrees again" {
  play(() => {
    Creche { ann, bo, photos, .. } = open_creche()
    photos.give_permission(ann, bo)
    tab = sit_down(ann, photos)
    tab.click("The parent now says no")
    tab.click("Record a no")
    expect tab.is_visible("The no is recorded, and counts from now.")
    tab.click("Read it again")
    expect tab.is_disabled("Record a yes")
    reply(tab, "The parent")
    tab.click("Record a yes")
    expect tab.is_visible("Yes, needs a witness")
  })
}

test "a yes that was tapped by mistake is set aside" {
  play(() => {
    Creche { ann, photos, .. } = open_creche()
    photos.agree(ann)
    tab = sit_down(ann, photos)
    tab.click("Start this section again")
    tab.click("Set it aside")
    expect tab.is_disabled("Record a yes") and photos.progress(ann).stage == :unread
  })
}

test "a rewrite during a reading brings the new wording, and locks the yes again" {
  play(() => {
    Creche { office, ann, photos, .. } = open_creche()
    photos.reply(ann, right)
    tab = sit_down(ann, photos)
    rewrite_tamil(office, photos.section_id, "Photos")
    expect becomes_true(15s, () => tab.is_visible("This is about Plainer Photos."))
    expect tab.is_disabled("Record a yes") and tab.has_text(css("main"), "has been rewritten")
    reply(tab, "The parent")
    expect not tab.is_disabled("Record a yes")
  })
}

const read_it_afresh = "This section has been rewritten. Read the new wording to the parent."

test "a caregiver is told if the words change between reading them and recording the reply" {
  play(() => {
    Creche { office, ann, photos, .. } = open_creche()
    tab = sit_down(ann, photos)
    rewrite_tamil(office, photos.section_id, "Photos")
    expect becomes_true(15s, () => tab.is_visible("This is about Plainer Photos."))
    expect tab.is_visible(read_it_afresh)
  })
}

// How far a section has got when the caregiver sits down.
type Start = unread | misunderstood | understood | set_aside | refused

fn sit_down_at(start: Start, staff: TestClient, item: Item) -> BrowserTab {
  if start != :unread {
    item.reply(staff, if start is :understood { right } else { wrong })
  }

  if start is :set_aside { item.set_aside(staff) }
  if start is :refused { item.say_no(staff) }
  tab = sit_down(staff, item)
  if start is :refused { tab.click("Read it again") }
  tab
}

test "at every stage, a rewrite is announced until the parent has replied to the new words" {
  play(() => {
    Creche { office, ann, photos, .. } = open_creche()
    start = each(Start.all)
    tab = sit_down_at(start, ann, photos)
    expect not tab.is_visible(read_it_afresh)
    rewrite_tamil(office, photos.section_id, "Photos")
    expect becomes_true(15s, () => tab.is_visible("This is about Plainer Photos."))
    expect tab.is_visible(read_it_afresh)

    // A reading that's under way says so on any screen, and one that isn't begins afresh anyway.
    expect sit_down(ann, photos).is_visible(read_it_afresh)
      == (start is :misunderstood | :understood)
    reply(tab, each("The parent", "The manager"))
    expect not tab.is_visible(read_it_afresh)
  })
}

test "a rewrite in the other language doesn't interrupt a reading" {
  play(() => {
    Creche { office, ann, photos, .. } = open_creche()
    tab = sit_down(ann, Item { ..photos, child_id: new_child(ann, "Nimal", "Kumari", :sinhala) })
    rewrite_tamil(office, photos.section_id, "Photos")
    wait(15s)
    expect not tab.is_visible(read_it_afresh)
  })
}

test "after starting again, a reply that's been recorded isn't left ready to send twice" {
  play(() => {
    Creche { ann, photos, .. } = open_creche()
    tab = sit_down_at(:set_aside, ann, photos)
    reply(tab, "The manager")
    expect tab.is_disabled("Record the reply")
  })
}

test "at every stage, each reply has to be chosen afresh" {
  play(() => {
    Creche { ann, photos, .. } = open_creche()
    tab = sit_down_at(each(Start.all.filter(start => start != :understood)), ann, photos)
    for label in ["The manager", "Doesn't know"] {
      reply(tab, label)
      expect tab.is_disabled("Record the reply")
    }
  })
}

test "a reply is recorded once, whatever the network does" {
  play(() => {
    Creche { ann, photos, .. } = open_creche()
    tab = sit_down(ann, photos)
    tab.set_network(each(:lost_request(1), :lost_reply(1), :repeat(5s)))
    reply(tab, "The manager")
    wait(45s)
    expect photos.progress(ann).attempt_count == 1 and tab.is_visible("It's up to you.")
  })
}

test "a caregiver who can't read the script has it spelled out, from then on" {
  play(() => {
    Creche { ann, photos, .. } = open_creche()
    tab = sit_down(ann, photos)
    expect tab.count(css(".latin")) == 0
    tab.click("Show the sounds in English letters")
    tab.reload()
    tab.click("Sinhala")
    expect tab.is_visible("oba meekata ekangadha? naehae kiyannath puluvan.")
  })
}

test "a retired section says so before it's read, and still takes a no" {
  play(() => {
    Creche { office, ann, photos, .. } = open_creche()
    office.send(Server.sections.set_retired(photos.section_id, true))
    tab = sit_down(ann, photos)
    expect tab.is_visible("This section is no longer on the form.")
    tab.click("Record a no")
    expect tab.is_visible("The no is recorded, and counts from now.")
  })
}

test "a caregiver works in Sinhala, and still reads Tamil to a Tamil parent" {
  play(() => {
    Creche { ann, photos, .. } = open_creche()
    tab = sit_down(ann, photos)
    tab.click("Account menu")
    tab.click("සිංහල")
    expect tab.texts(css("h1")) == ["Sinhala Photos"] and tab.is_visible("ප්‍රශ්නය අසන්න")
    expect tab.is_visible("This is about Tamil Photos.")

    tab.click("ගිණුම් මෙනුව")
    tab.click("தமிழ்")
    expect tab.texts(css("h1")) == ["Tamil Photos"] and tab.is_disabled("“ஆம்” எனப் பதிக")
    tab.click("“இல்லை” எனப் பதிக")
    expect photos.progress(ann).stage == :waiting(:no)
  })
}

test "a caregiver chooses whose no it is, at any stage" {
  play(() => {
    Estate { office, ann, photos, .. } = open_estate()
    move(office, [copy photos], :unlisted(rani))
    if each(false, true) { photos.agree(ann) } else { photos.reply(ann, right) }
    tab = sit_down(ann, photos)
    tab.click("Record a no from Selvi (Line 4)")
    tab.click(css("dialog button", text: "Record a no"))
    expect tab.is_visible("No, needs a witness") and tab.is_visible("Parent: Selvi (Line 4)")
    tab.click("Read it again")
    expect tab.is_disabled("Record a yes")
    tab.click("Record a no")
    expect tab.is_visible("Parent: Rani (Line 7)")
    expect photos.parents_at_readings(ann) == ["Rani", "Selvi", "Rani"]
  })
}

fn earlier_parents_buttons(tab: BrowserTab) -> List<Text> {
  tab.texts(css("main button")).filter(it => it.starts_with("Record a no from"))
}

test "each earlier parent has one button, and the present parent has none" {
  play(() => {
    Estate { office, ann, selvi, photos, .. } = open_estate()
    move(office, [copy photos], :unlisted(rani))
    ranis_id = photos.parent_id(ann)
    move(office, [copy photos], :listed(selvi))
    expect earlier_parents_buttons(sit_down(ann, photos)) == ["Record a no from Rani (Line 7)"]

    kumari = ParentDetails { name: "Kumari", home: "Line 9", language: :tamil }
    move(office, [copy photos], :listed(ranis_id))
    move(office, [copy photos], :unlisted(kumari))
    expect earlier_parents_buttons(sit_down(ann, photos))
      == ["Record a no from Selvi (Line 4)", "Record a no from Rani (Line 7)"]
  })
}

test "an open screen stops at a change of parent, and then starts afresh in the new language" {
  play(() => {
    Estate { office, ann, photos, .. } = open_estate()
    tab = sit_down(ann, photos)
    tab.click(css("label", text: "The parent"))
    move(office, [photos], :unlisted(rani))
    expect becomes_true(15s, () => tab.is_visible("Rani (Line 7) now answers for this child."))
    expect tab.texts(css("main button"))
      == ["Read to Rani (Line 7)", "Record a no from Selvi (Line 4)"]
    wait(1s)
    tab.click("Read to Rani (Line 7)")
    expect tab.is_visible("This is about Sinhala Photos.") and tab.is_disabled("Record the reply")
  })
}

type Press = reply | yes | no

test "a screen that still shows the earlier parent has a reply or a yes refused, and a no taken" {
  play(() => {
    Estate { office, ann, bo, photos, .. } = open_estate()
    press = each(Press.all)
    photos.reply(ann, if press is :reply { wrong } else { right })
    rates = office.send(Server.understanding.overview())
    tab = sit_down(ann, photos)
    tab.set_network(:late_request(5s))
    match press {
      :reply => reply(tab, "The parent")
      :yes => tab.click("Record a yes")
      :no => tab.click("Record a no")
    }

    move(office, [copy photos], :unlisted(rani))
    wait(15s)
    expect tab.screen().contains("Someone else now answers for this child.") == (press is :reply)
    expect tab.screen().contains("This reading has ended.") == (press is :yes)
    expect tab.is_visible("The no is recorded, and counts from now.") == (press is :no)
    expect photos.parents_at_readings(ann) == ["Selvi"] and photos.progress(ann).attempt_count == 1
    expect photos.progress(ann).stage == if press is :no { :waiting(:no) } else { :unread }
    expect bo.open_tab("/witness").is_visible("Parent: Selvi (Line 4)") == (press is :no)
    expect office.send(Server.understanding.overview()) == rates
  })
}

test "if the parent changes while a no is being confirmed, the caregiver is told, and can say whose" {
  play(() => {
    Estate { office, ann, photos, .. } = open_estate()
    photos.agree(ann)
    tab = sit_down(ann, photos)
    tab.click("The parent now says no")
    move(office, [copy photos], :unlisted(rani))
    wait(15s)
    expect tab.screen().contains("This page changed before you could answer")
    tab.click("Record a no from Selvi (Line 4)")
    tab.click(css("dialog button", text: "Record a no"))
    expect tab.is_visible("The no is recorded, and counts from now.")
    expect photos.parents_at_readings(ann) == ["Selvi"]
      and photos.progress(ann).stage == :waiting(:no)
  })
}

test "the caregiver is told too if an earlier parent comes back while their no is being confirmed" {
  play(() => {
    Estate { office, ann, selvi, photos, .. } = open_estate()
    move(office, [copy photos], :unlisted(rani))
    tab = sit_down(ann, photos)
    tab.click("Record a no from Selvi (Line 4)")
    move(office, [copy photos], :listed(selvi))
    wait(15s)
    expect tab.screen().contains("This page changed before you could answer")
    expect photos.sitting(ann).progress is none
  })
}
