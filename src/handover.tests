// A witness signs in on the reader's device, which is then handed back.
import test_tabs { BrowserTab, css, in_row, open_tab }
import server/scenarios { becomes_true }
import ./creche { Creche, Item, new_section, new_sibling, open_creche }
import ./main { play }
import ./screens { end_session, reading_address, sign_in_by_form, take_a_look }

with scenarios, test_tabs

fn hand_over(tab: BrowserTab) {
  tab.visit("/witness")
  tab.click("Let a witness sign in here")
}

fn asks_for_sign_in(tab: BrowserTab) -> Bool {
  tab.texts(css("button")).has("Sign in") and not tab.is_visible("Account menu")
}

const bo_is_witnessing = "Bo is signed in here, for witnessing alone."

test "a witness confirms two answers and finishes, and the next reading is the reader's" {
  play(() => {
    Creche { office, ann, photos, .. } = open_creche()
    walks = Item { ..photos, section_id: new_section(office, "Walks") }
    mala = Item { ..photos, child_id: new_sibling(ann, "Mala", "Selvi") }
    for item in [copy photos, walks] { item.agree(ann) }
    tab = ann.open_tab("/")
    hand_over(tab)
    sign_in_by_form(tab, "bo", "a-password")
    take_a_look()
    tab.click(in_row("Photos", "I heard them say yes"))
    tab.reload()
    expect tab.is_visible(bo_is_witnessing) and not tab.is_visible("Let a witness sign in here")
    take_a_look()
    tab.click("I heard them say yes")
    tab.click("Finish and sign out")
    expect asks_for_sign_in(tab)

    sign_in_by_form(tab, "ann", "a-password")
    tab.visit(reading_address(mala))
    tab.click("The parent")
    tab.click("Record the reply")
    tab.click("Record a yes")
    tab.visit("/children/{mala.child_id}")
    expect tab.texts(css(".what"))
      == ["Ann read it aloud. The reply was correct.", "Ann recorded a yes."]
    tab.visit("/children/{photos.child_id}")
    expect tab.count(css(".what", text: "Bo witnessed the yes.")) == 2
    tab.visit("/witness")
    expect tab.texts(css("h3")) == ["Photos"] and not tab.is_visible("I heard them say yes")
  })
}

test "a witness who doesn't finish is still signed in the next day" {
  play(() => {
    Creche { ann, photos, .. } = open_creche()
    photos.agree(ann)
    tab = ann.open_tab("/")
    hand_over(tab)
    sign_in_by_form(tab, "bo", "a-password")
    tab.close()
    scenarios.wait(24h)
    later = open_tab("/witness", browser: "Ann")
    take_a_look()
    later.click("I heard them say yes")
    expect later.is_visible(bo_is_witnessing) and later.is_visible("No answers are waiting.")
  })
}

test "a witness disputes a yes, and is still only a witness in another language" {
  play(() => {
    Creche { ann, photos, .. } = open_creche()
    photos.agree(ann)
    tab = ann.open_tab("/")
    hand_over(tab)
    sign_in_by_form(tab, "bo", "a-password")
    take_a_look()
    tab.click("They didn't say yes")
    tab.click("Set it aside")
    expect tab.is_visible("No answers are waiting.")

    tab.click("Account menu")
    tab.click("தமிழ்")
    expect tab.is_visible("Bo இங்கே சாட்சியாக மட்டும் உள்நுழைந்துள்ளார்.")
    tab.visit("/")
    expect tab.is_visible("இங்கே ஒருவர் சாட்சியாக மட்டும் உள்நுழைந்துள்ளார்.")
  })
}

test "the witness's own phone goes on as usual, while both follow changes" {
  play(() => {
    Creche { ann, bo, photos, .. } = open_creche()
    (tablet, phone) = (ann.open_tab("/"), bo.open_tab("/witness"))
    hand_over(tablet)
    sign_in_by_form(tablet, "bo", "a-password")
    photos.say_no(bo)
    expect becomes_true(15s, () => tablet.is_visible("Photos") and phone.is_visible("Photos"))
    expect tablet.is_visible(bo_is_witnessing) and not phone.is_visible(bo_is_witnessing)
    tablet.click("Finish and sign out")
    phone.click("Children")
    expect phone.is_visible("Enrol a child")
  })
}

test "if the witness's session ends under their screen, they sign in again only as a witness" {
  play(() => {
    Creche { office, ann, .. } = open_creche()
    tab = ann.open_tab("/")
    hand_over(tab)
    sign_in_by_form(tab, "bo", "a-password")
    end_session(office, "Bo", tab)
    sign_in_by_form(tab, "bo", "a-password")
    expect tab.is_visible(bo_is_witnessing)
    tab.visit("/")
    expect asks_for_sign_in(tab)
  })
}

test "a sign-in at Witness is an ordinary one if the button wasn't pressed, or no witness came" {
  play(() => {
    ann = open_creche().ann
    is_pressed = each(false, true)
    tab = if is_pressed { ann.open_tab("/") } else { open_tab("/witness") }
    if is_pressed {
      hand_over(tab)
      tab.click("I'm not the witness")
    }

    sign_in_by_form(tab, "ann", "a-password")
    tab.click("Children")
    expect tab.is_visible("Enrol a child")
  })
}

test "a wrong password at another screen leaves the witness as only a witness" {
  play(() => {
    tab = open_creche().ann.open_tab("/")
    hand_over(tab)
    sign_in_by_form(tab, "bo", "a-password")
    tab.click("Children")
    sign_in_by_form(tab, each("ann", "bo"), "a-wrong-one")
    tab.reload()
    tab.click("Back to witnessing")
    expect tab.is_visible(bo_is_witnessing)
  })
}

test "a device that can't remember the handover doesn't offer an ordinary sign-in in its place" {
  play(() => {
    tab = open_creche().ann.open_tab("/witness")
    tab.set_storage_full(true)
    tab.click("Let a witness sign in here")
    expect not asks_for_sign_in(tab)
  })
}

// These may come between the button and the sign-in.
type Detour = direct | reload | back | new_tab | forgotten_password

test "wherever the witness signs in, no other screen can be used, however it's reached" {
  set_time_limit(5m)
  play(() => {
    Creche { ann, photos, .. } = open_creche()
    first = ann.open_tab("/permissions")
    hand_over(first)
    detour = each(Detour.all)
    tab = if detour is :new_tab { open_tab("/", browser: "Ann") } else { first }
    match detour {
      :direct | :new_tab => {}
      :reload => tab.reload()
      :back => tab.back()
      :forgotten_password => {
        tab.click("Forgot your password?")
        tab.click("Back")
      }
    }

    sign_in_by_form(tab, "admin", "a-password")
    expect tab.is_visible("No answers are waiting.")
    for link in ["Children", "Permissions", "Understanding", "Form"] {
      tab.click(link)
      expect asks_for_sign_in(tab)
      tab.back()
      expect tab.is_visible("No answers are waiting.")
    }

    paths: List<Text> = [
      "/",
      "/account",
      "/people",
      "/permissions",
      "/understanding",
      "/sections",
      "/sections/new",
      "/sections/{photos.section_id}/tamil",
      "/children/{photos.child_id}",
      reading_address(photos),
    ]

    for path in paths {
      tab.visit(path)
      expect asks_for_sign_in(tab)
      tab.back()
      expect asks_for_sign_in(tab) or tab.address() == "/witness"
    }
  })
}
