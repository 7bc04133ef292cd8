// A tap that was meant for something else witnesses nothing. Most of these tap a spot, and not a
// label, as a finger does.
import test_tabs { BrowserTab, css, in_row }
import server/scenarios { TestClient, wait }
import ./creche { Estate, Item, add_medicine, add_nila, open_estate, witnesses }
import ./in_view { Device, laptop, phone, tap_same_spot }
import ./main { play }
import ./screens { sign_in_by_form, take_a_look, wait_until }

with scenarios, test_tabs

const heard_yes = "I heard them say yes"

fn look_at_list(staff: TestClient, device: Device) -> BrowserTab {
  tab = staff.open_tab("/witness")
  device.hold(tab)
  take_a_look()
  tab
}

// The child's "I heard them say yes", if they have just one.
fn yes_button(item: Item) -> Text {
  css(".card:has(a[href$='{item.child_id}']) article .primary")
}

// Waits until the screen lists these children and sections.
fn wait_for_list(tab: BrowserTab, names: [Str]) {
  wait_until(() => tab.texts(css(".card h2, .card h3")).join(" ") == names.join(" "))
}

test "more taps on one spot don't witness a child's next answers" {
  play(() => {
    estate = open_estate()
    Estate { ann, bo, photos, walks, .. } = copy estate
    for item in [copy photos, walks, add_medicine(estate)] { item.agree(ann) }
    tab = look_at_list(bo, each(phone, laptop))
    tab.click(in_row("Photos", heard_yes))
    wait_for_list(tab, ["Kavin", "Walks", "Medicine"])

    // A test's tap itself waits out the half second in which Stet drops a second one.
    left_at = Clock.monotonic()
    for after in [200ms, 700ms, 1500ms] {
      wait(max(0s, left_at + after - Clock.monotonic()))
      tap_same_spot(tab)
    }

    wait(10s)
    expect witnesses(photos.form(ann)) == ["Photos yes Bo"]
    tab.click(in_row("Walks", heard_yes))
    expect witnesses(photos.form(ann)) == ["Photos yes Bo", "Walks yes Bo"]
  })
}

test "a second tap doesn't witness another family's yes, even on a slow signal" {
  play(() => {
    estate = open_estate()
    Estate { ann, bo, photos, .. } = copy estate
    nila = add_nila(estate)
    for item in [copy photos, copy nila] { item.agree(ann) }
    tab = look_at_list(bo, phone)
    is_slow = each(false, true)
    if is_slow { tab.set_network(:offline) }
    tab.click(yes_button(photos))
    if is_slow {
      wait(4s)
      expect tab.is_visible("Kavin")
      tab.set_network(:ok)
    }

    wait_for_list(tab, ["Nila", "Photos"])
    wait(700ms)
    tap_same_spot(tab)
    wait(10s)
    expect ann.open_tab("/permissions").texts(css(".allowed a")) == ["Kavin"]
    expect nila.progress(ann).stage == :waiting(:yes)
  })
}

test "a tap just after someone else has witnessed the answer above witnesses nothing" {
  play(() => {
    estate = open_estate()
    Estate { office, ann, bo, photos, .. } = copy estate
    nila = add_nila(estate)
    for item in [copy photos, copy nila] { item.agree(ann) }
    tab = look_at_list(bo, phone)
    tab.hover(yes_button(photos))
    photos.witness(office, :yes)
    wait_for_list(tab, ["Nila", "Photos"])
    wait(1s)
    tap_same_spot(tab)
    wait(10s)
    expect nila.progress(ann).stage == :waiting(:yes)
  })
}

test "each answer that arrives starts the two seconds afresh" {
  play(() => {
    estate = open_estate()
    Estate { ann, bo, photos, malas_photos, .. } = copy estate
    nila = add_nila(estate)
    nila.agree(ann)
    tab = look_at_list(bo, laptop)
    tab.hover(heard_yes)
    photos.agree(ann)
    wait_for_list(tab, ["Kavin", "Photos", "Nila", "Photos"])
    wait(1s)
    tap_same_spot(tab)
    wait(500ms)
    malas_photos.agree(ann)
    wait_for_list(tab, ["Kavin", "Photos", "Mala", "Photos", "Nila", "Photos"])
    wait(1s)
    tap_same_spot(tab)
    wait(2s)
    tab.click(yes_button(nila))
    wait(10s)
    expect [photos, malas_photos, nila].map(it => it.progress(ann).stage)
      == [:waiting(:yes), :waiting(:yes), :witnessed(:yes)]
  })
}

test "a witness's sign-in waits two seconds, and not again as the time beside an answer moves on" {
  set_time_limit(3m)
  play(() => {
    Estate { office, ann, photos, .. } = open_estate()
    photos.agree(ann)
    tab = ann.open_tab("/witness")
    tab.click("Let a witness sign in here")
    sign_in_by_form(tab, "bo", "a-password")
    for gap in [0s, 1800ms] {
      wait(gap)
      expect tab.is_disabled(heard_yes) and tab.is_disabled("They didn't say yes")
      expect tab.is_enabled("Finish and sign out")
    }

    wait(300ms)
    for _ in 0..600 {
      expect tab.is_enabled(heard_yes) and tab.is_enabled("They didn't say yes")
      wait(1s)
    }

    expect tab.texts(css("article time")) == ["10 minutes ago"]
    tab.click(heard_yes)
    expect witnesses(photos.form(office)) == ["Photos yes Bo"]
  })
}

const tall_phone = Device { width: 412, height: 915 }

fn tap_twice(tab: BrowserTab, target: Str) {
  tab.click(target)
  wait(700ms)
  tap_same_spot(tab)
}

test "a second tap on a list's button doesn't reach an answer behind it" {
  play(() => {
    estate = open_estate()
    Estate { ann, bo, photos, walks, malas_photos, .. } = copy estate
    nila = add_nila(estate)
    for item in [copy photos, walks, copy malas_photos, copy nila] { item.agree(ann) }
    (device, button) = each((phone, "Confirm all"), (tall_phone, "Cancel"))
    tab = look_at_list(bo, device)
    tab.click("I heard all of these")
    take_a_look()
    tap_twice(tab, button)
    wait(10s)
    expect witnesses(photos.form(ann)).join(", ")
      == if button == "Cancel" { "" } else { "Photos yes Bo, Walks yes Bo" }
    expect [malas_photos, nila].all(it => it.progress(ann).stage == :waiting(:yes))
  })
}

test "a second tap on \"Set it aside\" doesn't reach an answer behind it, even on a slow signal" {
  play(() => {
    estate = open_estate()
    Estate { ann, bo, photos, malas_photos, .. } = copy estate
    items = [copy photos, malas_photos, add_nila(estate)]
    for item in items { item.agree(ann) }
    tab = look_at_list(bo, tall_phone)
    tab.click(css(".card:first-child .ghost"))
    take_a_look()
    if each(false, true) { tab.set_network(:late_request(2s)) }
    tap_twice(tab, "Set it aside")
    wait(10s)
    expect items.map(it => it.progress(ann).stage) == [:unread, :waiting(:yes), :waiting(:yes)]
  })
}

test "a second tap on \"Confirm all\" doesn't confirm the list that has replaced the first" {
  play(() => {
    estate = open_estate()
    Estate { ann, bo, photos, walks, .. } = copy estate
    medicine = add_medicine(estate)
    for item in [copy photos, copy walks] { item.agree(ann) }
    tab = look_at_list(bo, each(phone, laptop))
    tab.click("I heard all of these")
    take_a_look()
    walks.set_aside(ann)
    medicine.agree(ann)
    tab.click("Confirm all")
    wait(700ms)
    tab.click("Confirm all")  // which the refusal has moved a little
    expect witnesses(photos.form(ann)) == []
    expect tab.texts(css("dialog .section")) == ["Photos", "Medicine"]
    take_a_look()
    tab.click("Confirm all")
    expect witnesses(photos.form(ann)) == ["Photos yes Bo", "Medicine yes Bo"]
  })
}
