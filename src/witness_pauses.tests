// Whatever could bring an answer's button under the finger, no press counts for two seconds.
import test_tabs { BrowserTab, css }
import server/scenarios { wait }
import ./creche { Estate, Item, add_medicine, add_nila, move, open_estate, rani, right, witnesses }
import ./in_view { laptop, phone }
import ./main { play }
import ./screens {
  end_session, reading_address, say_no_offline, sign_in_by_form, take_a_look, wait_until,
}
import ./witnessing

with scenarios, test_tabs

const witness_link = "Witness 3"

// Kavin's card is the first. It has a yes and then a no, and so each kind of button.
const kavins_yes = ".card:first-child article .primary"
const kavins_dispute = ".card:first-child article .ghost"
const kavins_no = ".card:first-child article:last-child button"
const kavins_buttons: List<Text> = [kavins_yes, kavins_dispute, kavins_no]

// Mala's yes is waiting too, and Bo has been looking at the screen for a while.
fn open_screen() -> (Estate, BrowserTab) {
  estate = open_estate()
  estate.photos.agree(estate.ann)
  estate.walks.say_no(estate.ann)
  estate.malas_photos.agree(estate.ann)
  tab = estate.bo.open_tab("/witness")
  take_a_look()
  (estate, tab)
}

fn are_all(tab: BrowserTab, is_off: Bool) -> Bool {
  off = tab.count(css("article .buttons button:is(:disabled, [aria-disabled=true])"))
  off == if is_off { tab.count(css("article .buttons button")) } else { 0 }
}

fn click_and_press(tab: BrowserTab, target: Str) {
  tab.click(target)
  for key in ["enter", "space"] { tab.press_in(target, key) }
}

// From now, the buttons are off for two seconds. No press meanwhile does anything, then or later.
fn expect_pause(estate: Estate, tab: BrowserTab) {
  began = Clock.monotonic()
  before = estate.office.send(Server.witnessing.waiting())
  for after in [0s, 900ms, 1800ms] {
    wait(max(0s, began + after - Clock.monotonic()))
    expect are_all(tab, true)
    for button in kavins_buttons { click_and_press(tab, css(button)) }
  }

  wait(300ms)
  expect are_all(tab, false)
  wait(10s)
  expect estate.office.send(Server.witnessing.waiting()) == before
  expect tab.count(css("dialog[open]")) == 0

  tab.click(css(kavins_yes))
  expect witnesses(estate.photos.form(estate.ann)) == ["Photos yes Bo"]
}

type Opening = link | address | reload | back | new_language

test "however the screen opens, its answers take no press for two seconds" {
  set_time_limit(3m)
  play(() => {
    (estate, tab) = open_screen()
    opening = each(Opening.all)
    if opening is :link | :back { tab.click("Permissions") }
    take_a_look()
    match opening {
      :link => tab.click(witness_link)
      :address => tab.visit("/witness")
      :reload => tab.reload()
      :back => tab.back()
      :new_language => {
        tab.click("Account menu")
        tab.click("தமிழ்")
      }
    }

    expect_pause(estate, tab)
  })
}

type Change =
  | yes_arrives
  | no_arrives
  | witnessed_here
  | witnessed_elsewhere
  | set_aside
  | taken_back
  | parent_changes

fn cards(tab: BrowserTab) -> List<Text> { tab.texts(css(".card h2, .card .badge")) }

fn make(change: Change, estate: Estate, tab: BrowserTab, nila: Item) {
  (shown, mala) = (cards(tab), estate.malas_photos)
  match change {
    :yes_arrives => nila.agree(estate.ann)
    :no_arrives => nila.say_no(estate.ann)
    :witnessed_here => tab.click(css(".card:nth-child(2) .primary"))
    :witnessed_elsewhere => mala.witness(estate.office, :yes)
    :set_aside => mala.set_aside(estate.ann)
    :taken_back => mala.say_no(estate.ann)
    :parent_changes => move(estate.office, [copy mala], :unlisted(rani))
  }

  wait_until(() => cards(tab) != shown)
}

test "however the list changes, the two seconds start afresh" {
  set_time_limit(3m)
  play(() => {
    (estate, tab) = open_screen()
    (nila, change) = (add_nila(estate), each(Change.all))
    if change is not :witnessed_here and each(false, true) {
      tab.reload()
      wait(1s)
    }

    make(change, estate, tab, nila)
    expect_pause(estate, tab)
  })
}

// From the reading screen, this comes back to the Witness screen with a notice above it.
fn lose_a_no(tab: BrowserTab) {
  say_no_offline(tab)
  tab.click(witness_link)
}

// A link waits for a no that's being sent, so no scene can have a notice come after this screen.
test "the buttons wait when an unsaved no's notice goes, though the list is the same" {
  set_time_limit(3m)
  play(() => {
    (estate, tab) = open_screen()
    nila = add_nila(estate)
    nila.say_no(estate.ann)
    nila.witness(estate.office, :no)
    tab.visit(reading_address(nila))
    tab.click("Read it again")
    lose_a_no(tab)
    take_a_look()
    before = estate.bo.send(Server.witnessing.waiting())
    tab.click("Send it again")
    expect tab.count(css(".unsaved-no")) == 0
    expect estate.bo.send(Server.witnessing.waiting()) == before
    expect_pause(estate, tab)
  })
}

test "whichever dialog closes over the list, and however, the buttons wait" {
  set_time_limit(3m)
  play(() => {
    (estate, tab) = open_screen()
    (opener, closer) = each(
      ("I heard all of these", "Cancel"),
      ("I heard all of these", "escape"),
      (css(kavins_dispute), "Cancel"),
      (css(kavins_dispute), "escape"),
    )

    tab.click(opener)
    wait(each(600ms, 3s))
    if closer == "escape" { tab.press(closer) } else { tab.click(closer) }
    expect_pause(estate, tab)
  })
}

test "the buttons wait after \"Set it aside\", before a slow signal has changed the list" {
  play(() => {
    (_, tab) = open_screen()
    shown = cards(tab)
    tab.click(css(kavins_dispute))
    take_a_look()
    tab.set_network(:offline)
    tab.click("Set it aside")
    wait(1800ms)
    expect cards(tab) == shown and are_all(tab, true)
  })
}

test "the buttons wait after the dialogs that aren't the Witness screen's own" {
  set_time_limit(5m)
  play(() => {
    (estate, tab) = open_screen()
    nila = add_nila(estate)
    tab.visit(reading_address(nila))
    lose_a_no(tab)
    opener = each("Discard", "Let a witness sign in here", "Sign out", "print")
    if opener == "Sign out" { tab.click("Account menu") }
    if opener == "print" { tab.set_printing(true) } else { tab.click(opener) }
    take_a_look()
    if opener == "print" { tab.set_printing(false) } else { tab.click("Cancel") }
    expect_pause(estate, tab)
  })
}

// Bo's session ends under his screen, and he signs in again over it.
fn sign_in_again(estate: Estate, tab: BrowserTab) {
  end_session(estate.office, "Bo", tab)
  take_a_look()
  sign_in_by_form(tab, "bo", "a-password")
}

test "the buttons wait after signing in again" {
  play(() => {
    (estate, tab) = open_screen()
    sign_in_again(estate, tab)
    expect_pause(estate, tab)
  })
}

test "a press that began in the two seconds doesn't count when it's let go" {
  set_time_limit(3m)
  play(() => {
    (estate, tab) = open_screen()
    tab.reload()
    (way, button) = (each("mouse", "finger", "space", "enter"), css(kavins_yes))
    tab.tap(button)
    tab.hover(button)
    tab.focus(button)
    wait(1800ms)
    match way {
      "mouse" => tab.pointer_down()
      "finger" => tab.finger_down(button, 20.0, 20.0)
      else => tab.key_down(way)
    }

    wait(400ms)
    expect tab.is_enabled(button)
    match way {
      "mouse" => tab.pointer_up()
      "finger" => tab.finger_up()
      else => {
        tab.key_repeat(way)
        tab.key_up(way)
      }
    }

    wait(10s)
    expect witnesses(estate.photos.form(estate.ann)) == []
    tab.press_in(button, "enter")
    expect witnesses(estate.photos.form(estate.ann)) == ["Photos yes Bo"]
  })
}

test "a press that began on a yes doesn't witness the no that has replaced it" {
  play(() => {
    (estate, tab) = open_screen()
    tab.focus(css(".card:nth-child(2) .primary"))
    tab.key_down("space")
    make(:taken_back, estate, tab, add_nila(estate))
    take_a_look()
    tab.key_up("space")
    wait(10s)
    expect estate.malas_photos.progress(estate.ann).stage == :waiting(:no)
  })
}

test "the buttons keep their places and the keyboard's focus while they're off" {
  set_time_limit(3m)
  play(() => {
    (estate, tab) = open_screen()
    each(phone, laptop).hold(tab)
    tab.focus(css(kavins_yes))
    places = kavins_buttons.map(it => tab.bounding_box(css(it)))
    expect places.all(it => it.height >= 44.0)
    make(:yes_arrives, estate, tab, add_nila(estate))
    for is_off in [true, false] {
      expect are_all(tab, is_off) and kavins_buttons.map(it => tab.bounding_box(css(it))) == places
      take_a_look()
    }

    tab.press("enter")
    expect witnesses(estate.photos.form(estate.ann)) == ["Photos yes Bo"]
  })
}

test "a save or a refresh that leaves the list as it was starts no wait" {
  play(() => {
    (estate, tab) = open_screen()
    add_nila(estate).reply(estate.ann, right)
    tab.hide()
    tab.show()
    for _ in 0..50 {
      expect are_all(tab, false)
      wait(200ms)
    }
  })
}

test "nothing else on the screen waits, and least of all a no" {
  set_time_limit(3m)
  play(() => {
    (estate, tab) = open_screen()
    nila = add_nila(estate)
    tab.visit(reading_address(nila))
    lose_a_no(tab)
    expect are_all(tab, true)
    expect tab.count(css(":is(:disabled, [aria-disabled=true]):not(.buttons button)")) == 0
    tab.click("Send it again")
    expect nila.progress(estate.ann).stage == :waiting(:no) and are_all(tab, true)
    tab.click("I heard all of these")
    expect tab.is_visible("Confirm all")
  })
}

// Each of these puts a list before the witness that they haven't had time to read.
type Showing = opened | opened_again | replaced | replaced_twice | uncovered

fn be_refused(tab: BrowserTab) {
  take_a_look()
  tab.click("Confirm all")
  expect tab.has_text(css("dialog"), "Please look at it again.")
}

test "however its list comes to be shown, \"Confirm all\" takes no press for two seconds" {
  set_time_limit(3m)
  play(() => {
    (estate, tab) = open_screen()
    (showing, medicine) = (each(Showing.all), add_medicine(estate))
    medicine.agree(estate.ann)
    tab.click("I heard all of these")
    if showing is :opened_again {
      take_a_look()
      for label in ["Cancel", "I heard all of these"] { tab.click(label) }
    }

    if showing is :replaced | :replaced_twice {
      medicine.say_no(estate.ann)
      be_refused(tab)
    }

    if showing is :replaced_twice {
      medicine.agree(estate.ann)
      be_refused(tab)
    }

    if showing is :uncovered { sign_in_again(estate, tab) }

    // An ignored press doesn't even take away the request to look again.
    (began, shown) = (Clock.monotonic(), tab.texts(css("dialog")))
    for after in [0s, 900ms, 1800ms] {
      wait(max(0s, began + after - Clock.monotonic()))
      expect tab.is_disabled("Confirm all") and tab.is_enabled("Cancel")
      click_and_press(tab, "Confirm all")
    }

    wait(300ms)
    expect tab.is_enabled("Confirm all")
    wait(10s)
    expect tab.texts(css("dialog")) == shown and witnesses(estate.photos.form(estate.ann)) == []
    tab.click("Confirm all")
    expect witnesses(estate.photos.form(estate.ann)).size == 3
  })
}

test "\"Confirm all\" doesn't wait for a change to the screen behind it" {
  play(() => {
    (estate, tab) = open_screen()
    tab.click("I heard all of these")
    take_a_look()
    make(:yes_arrives, estate, tab, add_nila(estate))
    tab.click("Confirm all")
    expect witnesses(estate.photos.form(estate.ann)) == ["Photos yes Bo", "Walks no Bo"]
  })
}
