// A witness presses "I heard all of these".
import test_tabs { BrowserTab, css }
import server/scenarios { TestClient, becomes_true, wait }
import ./creche {
  Estate, Item, add_medicine, move, new_section, open_estate, rani, restart, right, witnesses,
}
import ./main { play }
import ./screens { permission_lists, sign_in_by_form, take_a_look }

with scenarios, test_tabs

const heard_all = "I heard all of these"
const kavin = "Kavin, Selvi (Line 4)"
const mala = "Mala, Selvi (Line 4)"
const look_again = "Nothing was confirmed, because the list has changed. Please look at it again."

fn open_list(staff: TestClient) -> BrowserTab {
  tab = staff.open_tab("/witness")
  tab.click(heard_all)
  take_a_look()
  tab
}

fn listed(tab: BrowserTab) -> Text {
  tab.texts(css("dialog hgroup > *, dialog li > span")).join(", ")
}

// Each card's child, its button if it has one, and its sections.
fn cards(tab: BrowserTab) -> List<Text> { tab.texts(css(".card h2, .card .all, .card h3")) }

test "Bo cancels Kavin's list, then confirms it, and it all stays so after a restart" {
  play(() => {
    estate = open_estate()
    Estate { ann, bo, photos, walks, malas_photos, .. } = copy estate
    medicine = add_medicine(estate)
    medicine.agree(ann)
    walks.say_no(ann)
    for item in [copy photos, malas_photos] { item.agree(ann) }
    tab = open_list(bo)
    expect listed(tab) == "Kavin, Parent: Selvi (Line 4), Photos, Yes, Walks, No, Medicine, Yes"
    tab.click("Cancel")
    expect cards(tab) == ["Kavin", heard_all, "Photos", "Walks", "Medicine", "Mala", "Photos"]
    expect tab.count(css("article .primary")) == 3 and tab.is_visible("I heard them say no")
    expect witnesses(photos.form(ann)).is_empty()

    tab.click(heard_all)
    take_a_look()
    tab.click("Confirm all")
    expect listed(tab) == "" and tab.is_visible("You're on record as the witness.")
    if each(false, true) {
      restart()
      tab.reload()
    }

    expect cards(tab) == ["Mala", "Photos"]
    for agreed in [copy photos, medicine] {
      expect permission_lists(ann, agreed) == [kavin, "", mala]
    }

    expect permission_lists(ann, walks) == ["", kavin, mala]
    tab.visit("/children/{photos.child_id}")
    expect tab.texts(css(".what")).filter(it => it.starts_with("Bo"))
      == ["Bo witnessed the yes.", "Bo witnessed the no.", "Bo witnessed the yes."]
  })
}

test "an answer that arrives after the list was opened goes on waiting" {
  play(() => {
    estate = open_estate()
    Estate { ann, bo, photos, walks, .. } = copy estate
    medicine = add_medicine(estate)
    for item in [copy photos, copy walks] { item.agree(ann) }
    tab = open_list(bo)
    medicine.agree(ann)
    wait(each(0s, 15s))  // by when the screen behind the list has heard of it
    expect listed(tab) == "Kavin, Parent: Selvi (Line 4), Photos, Yes, Walks, Yes"
    tab.click("Confirm all")
    expect cards(tab) == ["Kavin", "Medicine"]
    expect [photos, walks, medicine].map(it => permission_lists(ann, it)[0]) == [kavin, kavin, ""]
  })
}

test "if a yes is taken back, Bo looks again, and even a double click doesn't confirm the no" {
  play(() => {
    Estate { ann, bo, photos, walks, .. } = open_estate()
    for item in [copy photos, copy walks] { item.agree(ann) }
    tab = open_list(bo)
    walks.say_no(ann)
    wait(each(0s, 15s))
    if each(false, true) { tab.double_click("Confirm all") } else { tab.click("Confirm all") }
    expect tab.is_visible(look_again) and witnesses(photos.form(ann)).is_empty()
    expect listed(tab) == "Kavin, Parent: Selvi (Line 4), Photos, Yes, Walks, No"
    take_a_look()
    tab.click("Confirm all")
    expect witnesses(photos.form(ann)) == ["Photos yes Bo", "Walks no Bo"]
    expect tab.is_visible("No answers are waiting.") and not tab.is_visible(look_again)
  })
}

type Meanwhile = answered_afresh | witnessed | moved

test "nothing is witnessed after a new yes, another witness or a change of parent" {
  play(() => {
    Estate { office, ann, bo, photos, walks, .. } = open_estate()
    for item in [copy photos, copy walks] { item.agree(ann) }
    tab = open_list(bo)
    meanwhile = each(Meanwhile.all)
    now_listed = match meanwhile {
      :answered_afresh => {
        walks.set_aside(ann)
        walks.agree(ann)
        "Kavin, Parent: Selvi (Line 4), Photos, Yes, Walks, Yes"
      }
      :witnessed => {
        walks.witness(office, :yes)
        "Kavin, Parent: Selvi (Line 4), Photos, Yes"
      }
      :moved => {
        move(office, [copy photos], :unlisted(rani))
        "Kavin, Parent: Rani (Line 7)"
      }
    }

    wait(each(0s, 15s))
    tab.click("Confirm all")
    expect tab.is_visible(look_again) and listed(tab) == now_listed
    expect witnesses(photos.form(ann)).join(", ")
      == if meanwhile is :witnessed { "Walks yes Devi" } else { "" }
    expect tab.is_visible("Confirm all") == (meanwhile != :moved)
  })
}

test "an earlier parent's no isn't on the list, and doesn't count toward the button" {
  play(() => {
    estate = open_estate()
    Estate { office, ann, bo, photos, walks, .. } = copy estate
    walks.say_no(ann)
    move(office, [copy photos], :unlisted(rani))
    photos.agree(ann)
    tab = bo.open_tab("/witness")
    expect cards(tab) == ["Kavin", "Photos", "Walks"]
    add_medicine(estate).agree(ann)
    expect becomes_true(15s, () => tab.is_visible(heard_all))
    tab.click(heard_all)
    expect listed(tab) == "Kavin, Parent: Rani (Line 7), Photos, Yes, Medicine, Yes"
    take_a_look()
    tab.click("Confirm all")
    expect cards(tab) == ["Kavin", "Walks"] and tab.is_visible("Parent: Selvi (Line 4)")
  })
}

test "an answer that the witness had a part in doesn't count toward the button" {
  play(() => {
    Estate { office, ann, bo, photos, walks, .. } = open_estate()
    walks.reply(bo, right)
    for item in [photos, walks] { item.agree(ann) }
    expect [office, ann, bo].map(it => it.open_tab("/witness").is_visible(heard_all))
      == [true, false, false]
  })
}

test "a witness confirms the list on the reader's device, and is still only a witness" {
  play(() => {
    estate = open_estate()
    Estate { office, ann, photos, walks, .. } = copy estate
    for item in [copy photos, walks, add_medicine(estate)] { item.agree(ann) }
    tab = ann.open_tab("/witness")
    tab.click("Let a witness sign in here")
    sign_in_by_form(tab, "bo", "a-password")
    tab.click(heard_all)
    take_a_look()
    tab.click("Confirm all")
    expect witnesses(photos.form(office)) == ["Photos yes Bo", "Walks yes Bo", "Medicine yes Bo"]
    expect tab.is_visible("Bo is signed in here, for witnessing alone.")
    tab.click("Children")
    expect tab.is_visible("Sign in") and not tab.is_visible("Enrol a child")
  })
}

test "a confirmation whose reply is lost is saved once, and isn't reported as refused" {
  play(() => {
    Estate { ann, bo, photos, walks, .. } = open_estate()
    for item in [copy photos, walks] { item.agree(ann) }
    tab = open_list(bo)
    tab.set_network(:lost_reply(1))
    tab.click("Confirm all")
    expect becomes_true(30s, () => tab.is_visible("You're on record as the witness."))
    expect witnesses(photos.form(ann)) == ["Photos yes Bo", "Walks yes Bo"] and listed(tab) == ""
  })
}

test "the button, the list and its refusal fit a phone, in each language" {
  play(() => {
    Estate { office, ann, bo, photos, walks, .. } = open_estate()
    photos.agree(ann)
    walks.agree(ann)
    for i in 0..12 {
      Item { ..photos, section_id: new_section(office, "{"Long".repeat(20)} {i}") }.say_no(ann)
    }

    (language, button, yes, no, refusal) = each(
      ("en", heard_all, "Yes", "No", "Please look at it again."),
      ("ta", "இவை அனைத்தையும் கேட்டேன்", "ஆம்", "இல்லை", "அதை மீண்டும் பாருங்கள்."),
      ("si", "මේ සියල්ල මට ඇසුණා", "ඔව්", "නැහැ", "එය නැවත බලන්න."),
    )

    tab = bo.open_tab("/witness?lang={language}")
    tab.resize(320, 640)
    pressed = tab.bounding_box(button)
    expect pressed.x + pressed.width <= 320 and not tab.overflows_horizontally(button)
    tab.click(button)
    expect tab.bounding_box(css("dialog hgroup")).y >= 0
    expect tab.texts(css("dialog .badge"))[1..3] == [yes, no]
    walks.say_no(ann)
    take_a_look()
    tab.click(css("dialog .primary"))
    expect tab.screen().contains(refusal) and not tab.overflows_horizontally(css("dialog form"))
  })
}
