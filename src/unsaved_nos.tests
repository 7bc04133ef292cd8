// A no that the page gives up on is named on every screen, until it's saved or discarded.
import calls { Edit }
import test_server { every_time }
import test_tabs { BrowserTab, css, in_row, open_tab }
import server/scenarios { TestClient, becomes_true, wait }
import ./creche { Estate, Item, move, open_estate, rani }
import ./families { Family }
import ./in_view { Device }
import ./main { play }
import ./screens { end_session, permission_lists, say_no_offline, sign_in_by_form, sit_down }

with scenarios, test_tabs

const kavins_photos = "Selvi (Line 4) said no to “Photos” for Kavin."
const malas_walks = "Selvi (Line 4) said no to “Walks” for Mala."

fn notices(tab: BrowserTab) -> List<Text> { tab.texts(css(".unsaved-no .whose")) }

fn press_in_notice(tab: BrowserTab, notice: Str, label: Str) { tab.click(in_row(notice, label)) }

test "a no that's lost with the signal is named on each screen, and can be sent again" {
  play(() => {
    Estate { ann, bo, photos, .. } = open_estate()
    photos.give_permission(ann, bo)
    tab = sit_down(ann, photos)
    tab.set_network(:offline)
    tab.click("The parent now says no")
    tab.click("Record a no")
    tab.click("Next section")
    wait(1m)
    tab.set_network(:ok)
    wait(10s)
    expect notices(tab) == [kavins_photos] and tab.is_visible("This no may not be saved.")

    wait(10m)
    for link in ["Children", "Permissions"] {
      tab.click(link)
      expect notices(tab) == [kavins_photos]
    }

    expect tab.texts(css(".allowed a")) == ["Kavin"]
    tab.click("Send it again")
    expect notices(tab) == [] and tab.texts(css(".refused a")) == ["Kavin"]
    expect photos.recorders_of_no(ann) == ["Ann"]
  })
}

test "two lost nos outlast a failed try and a canceled handover, and each goes by itself" {
  set_time_limit(3m)
  play(() => {
    Estate { ann, photos, walks, malas_photos, .. } = open_estate()
    tab = sit_down(ann, photos)
    tab.set_storage_full(each(false, true))
    say_no_offline(tab)
    for link in ["Children", "Mala", "Read aloud", "Walks: Not read yet"] { tab.click(link) }
    say_no_offline(tab)
    expect notices(tab) == [kavins_photos, malas_walks]

    tab.set_network(:offline)
    press_in_notice(tab, kavins_photos, "Send it again")
    expect notices(tab) == [kavins_photos, malas_walks]
    wait(1m)
    tab.set_network(:ok)
    wait(10s)
    tab.click("Witness")
    tab.click("Let a witness sign in here")
    tab.click("Cancel")
    expect tab.is_visible("Account menu") and notices(tab) == [kavins_photos, malas_walks]

    press_in_notice(tab, kavins_photos, "Send it again")
    expect notices(tab) == [malas_walks] and photos.recorders_of_no(ann) == ["Ann"]
    for answer in ["Cancel", "Discard"] {
      expect notices(tab) == [malas_walks]
      wait(1s)
      press_in_notice(tab, malas_walks, "Discard")
      tab.click(css("dialog button", text: answer))
    }

    wait(1m)
    expect notices(tab) == []
    expect Item { ..walks, child_id: malas_photos.child_id }.sitting(ann).progress is none
  })
}

test "a lost no is still the same parent's, when it's sent after another has taken over" {
  play(() => {
    Estate { office, ann, photos, .. } = open_estate()
    tab = sit_down(ann, photos)
    say_no_offline(tab)
    move(office, [copy photos], :unlisted(rani))
    wait(15s)
    expect notices(tab) == [kavins_photos]
    tab.click("Send it again")
    expect photos.parents_at_readings(ann) == ["Selvi"]
    expect notices(tab) == [] and photos.recorders_of_no(ann) == ["Ann"]
  })
}

fn rename_to_kevin(office: TestClient, item: Item) {
  was = item.form(office).family
  change = Edit.of(was, Family { ..was, child_name: "Kevin" })
  _ = office.send(Server.families.correct(item.child_id, change))
}

test "a notice keeps the name that the child had at the press, and its no is still theirs" {
  play(() => {
    Estate { office, ann, bo, photos, .. } = open_estate()
    photos.give_permission(ann, bo)
    tab = sit_down(ann, photos)
    tab.set_network(:offline)
    tab.click("The parent now says no")
    tab.click("Record a no")
    wait(1m)
    rename_to_kevin(office, photos)
    tab.set_network(:ok)
    tab.reload()
    expect tab.is_visible("Reading to Selvi (Line 4), for Kevin")
      and notices(tab) == [kavins_photos]
    tab.click("Send it again")
    expect notices(tab) == [] and permission_lists(ann, photos)[1] == "Kevin, Selvi (Line 4)"
  })
}

test "where a no asks first, its notice has the names from before the question" {
  play(() => {
    Estate { office, ann, bo, photos, .. } = open_estate()
    is_earlier = each(false, true)
    if is_earlier { move(office, [copy photos], :unlisted(rani)) }
    photos.give_permission(ann, bo)
    tab = sit_down(ann, photos)
    tab.click(if is_earlier { "Record a no from Selvi (Line 4)" } else { "The parent now says no" })
    rename_to_kevin(office, photos)
    expect becomes_true(15s, () => tab.has_text(css("main hgroup"), "Kevin"))
    say_no_offline(tab)
    expect notices(tab) == [kavins_photos]
  })
}

test "signing out asks first, and whoever signs in next gets no notice" {
  play(() => {
    Estate { office, ann, photos, .. } = open_estate()
    tab = sit_down(ann, photos)
    say_no_offline(tab)
    for answer in ["Cancel", "Discard and sign out"] {
      expect notices(tab) == [kavins_photos]
      tab.click("Account menu")
      tab.click("Sign out")
      tab.click(answer)
    }

    sign_in_by_form(tab, "bo", "a-password")
    wait(1m)
    expect tab.is_visible("Enrol a child")
      and notices(tab) == []
      and photos.recorders_of_no(office) == []
    expect tab.browser_messages() == []
  })
}

// Every button that records a no.
type Button = answer | taking_back | earlier_parents

// Every way in which a no can fail to be saved, or the page can fail to hear that it was.
type Trouble =
  | offline
  | server_down
  | disk_full
  | nothing_arrives
  | nothing_comes_back
  | lost_nos
  | lost_replies

fn cause(trouble: Trouble, tab: BrowserTab) {
  match trouble {
    :offline => tab.set_network(:offline)
    :server_down => scenarios.kill()
    :disk_full => scenarios.set_disk_fault(:full)
    :nothing_arrives => tab.set_network(:lost_request(every_time), only: "/_calls/")
    :nothing_comes_back => tab.set_network(:lost_reply(every_time), only: "/_calls/")
    :lost_nos => tab.set_network(:lost_request(every_time))
    :lost_replies => tab.set_network(:lost_reply(every_time))
  }
}

fn mend(trouble: Trouble, tab: BrowserTab) {
  match trouble {
    :server_down => scenarios.start([])
    :disk_full => scenarios.set_disk_fault(:ok)
    else => tab.set_network(:ok)
  }
}

test "whichever button was pressed and whatever went wrong, a no is named until it's saved" {
  set_time_limit(5m)
  play(() => {
    Estate { office, ann, bo, photos, .. } = open_estate()
    (button, trouble) = (each(Button.all), each(Trouble.all))
    if button is :earlier_parents { move(office, [copy photos], :unlisted(rani)) }
    if button is not :answer { photos.give_permission(ann, bo) }
    tab = sit_down(ann, photos)
    match button {
      :answer => {}
      :taking_back => tab.click("The parent now says no")
      :earlier_parents => tab.click("Record a no from Selvi (Line 4)")
    }

    cause(trouble, tab)
    tab.click("Record a no")
    for _ in 0..2 {
      wait(31s)
      expect notices(tab) == [kavins_photos]
    }

    mend(trouble, tab)
    wait(30s)
    if photos.recorders_of_no(ann) == [] { expect notices(tab) == [kavins_photos] }
    if notices(tab) != [] { tab.click("Send it again") }

    // Stet takes a press for another try at an unanswered one only if that one's button has gone.
    is_repeated = button is :earlier_parents and trouble is :lost_replies
    expect notices(tab) == []
    expect photos.recorders_of_no(ann) == if is_repeated { ["Ann", "Ann"] } else { ["Ann"] }
  })
}

test "a no that's saved within Stet's own tries gets no notice, and leaves nothing to ask about" {
  play(() => {
    Estate { ann, photos, .. } = open_estate()
    tab = sit_down(ann, photos)
    tab.set_network(:offline)
    tab.click("Record a no")
    wait(10s)
    expect notices(tab) == []
    tab.set_network(:ok)
    wait(1m)
    expect notices(tab) == [] and photos.recorders_of_no(ann) == ["Ann"]
    tab.reload()
    expect tab.browser_messages() == []
  })
}

test "pressing the same no again is another try at it, even on a device with no room" {
  set_time_limit(3m)
  play(() => {
    Estate { ann, photos, .. } = open_estate()
    tab = sit_down(ann, photos)
    tab.set_storage_full(each(false, true))
    for _ in 0..2 {
      say_no_offline(tab)
      expect notices(tab) == [kavins_photos]
    }

    tab.click("Record a no")
    expect notices(tab) == [] and photos.recorders_of_no(ann) == ["Ann"]
    expect not tab.screen().contains("Please try again.")
    expect not tab.screen().contains("couldn't be saved")
  })
}

test "a new no isn't taken for another try at an earlier one, whose reply was lost" {
  play(() => {
    Estate { office, ann, bo, photos, .. } = open_estate()
    tab = sit_down(ann, photos)
    cause(:lost_replies, tab)
    tab.click("Record a no")
    wait(90s)
    tab.set_network(:ok)
    photos.give_permission(office, bo)
    wait(30s)
    tab.click("The parent now says no")
    tab.click("Record a no")
    expect photos.progress(ann).stage == :waiting(:no) and notices(tab) == []
  })
}

test "a no can't be discarded while it's being sent again, since it might still arrive" {
  play(() => {
    Estate { ann, photos, .. } = open_estate()
    tab = sit_down(ann, photos)
    say_no_offline(tab)
    tab.set_network(:offline)
    tab.click("Send it again")
    expect tab.is_disabled("Discard")
    wait(31s)
    expect tab.is_enabled("Discard")
  })
}

test "the notice is on every screen, in each language, and a reload asks first" {
  set_time_limit(3m)
  play(() => {
    Estate { office, photos, .. } = open_estate()
    tab = sit_down(office, photos)
    say_no_offline(tab)
    for link in ["Children", "Witness", "Permissions", "Understanding", "Form"] {
      tab.click(css("header nav a", text: link))
      expect notices(tab) == [kavins_photos]
    }

    tab.click("Account menu")
    tab.click("தமிழ்")
    expect notices(tab) == ["Kavin சார்பாக “Tamil Photos” என்பதற்கு Selvi (Line 4) “இல்லை” என்றார்."]
    tab.click("கணக்குத் தெரிவுகள்")
    tab.click("සිංහල")
    expect notices(tab) == ["Kavin වෙනුවෙන් “Sinhala Photos” සඳහා Selvi (Line 4) “නැහැ” කිව්වා."]
    expect tab.browser_messages() == []

    paths: List<Text> = ["/account", "/people", "/forgot-password", "/children/nobody", "/nowhere"]
    for path in paths {
      tab.visit("{path}?lang=en")
      expect notices(tab) == [kavins_photos]
    }

    tab.reload()
    expect tab.browser_messages() == List.filled(paths.size + 1, Text("Leave site?"))
  })
}

test "the notice stays in view, and hides neither the menus nor the name on Permissions" {
  play(() => {
    Estate { ann, photos, .. } = open_estate()
    tab = sit_down(ann, photos)
    say_no_offline(tab)
    tab.click("Dismiss")
    tab.click("Permissions")
    for device in [Device { width: 320, height: 560 }, Device { width: 1280, height: 360 }] {
      device.hold(tab)
      tab.scroll_by(css(".allowed"), 0.0, 2000.0)
      notice = tab.bounding_box(css(".unsaved-no"))
      expect notice.y == 0.0 and not tab.overflows_horizontally(css(".unsaved-nos"))
      for target in [Text("Account menu"), css(".brand"), css("main h2", text: "Photos")] {
        box = tab.bounding_box(target)
        expect not box.overlaps(notice) and box.y + box.height <= F64(device.height)
      }
    }

    tab.click("Send it again")
    menu = tab.bounding_box(css(".shell > header"))
    expect menu.y.round() == 0.0 and menu.height == 360.0
  })
}

test "handing over asks about a no that's still being sent, and canceling changes nothing" {
  play(() => {
    Estate { ann, photos, .. } = open_estate()
    tab = sit_down(ann, photos)
    tab.set_network(:offline)
    tab.click("Record a no")
    tab.click("Account menu")
    tab.click("Sign out")
    tab.click("Cancel")
    wait(1m)
    tab.set_network(:ok)
    wait(10s)
    tab.click("Witness")
    tab.click("Let a witness sign in here")
    tab.click("Cancel")
    expect tab.stored(:device, "handed-over") != "true" and notices(tab) == [kavins_photos]

    wait(1s)
    tab.click("Let a witness sign in here")
    tab.click("Discard and sign out")
    sign_in_by_form(tab, "bo", "a-password")
    expect tab.is_visible("Finish and sign out") and notices(tab) == []
  })
}

test "if the session ends, a no waits for whoever recorded it, and is never sent as anyone else" {
  set_time_limit(3m)
  play(() => {
    Estate { office, ann, photos, .. } = open_estate()
    tab = sit_down(ann, photos)
    say_no_offline(tab)
    end_session(office, "Ann", tab)
    expect notices(tab) == []

    (name, is_in_same_tab) = (each("ann", "bo"), each(true, false))
    sign_in_by_form(
      if is_in_same_tab { tab } else { open_tab("/", browser: "Ann") },
      name,
      "a-password",
    )
    wait(1m)
    expect notices(tab) == if name == "ann" { [kavins_photos] } else { [] }
    if name == "ann" { tab.click("Send it again") }
    expect photos.recorders_of_no(office) == if name == "ann" { ["Ann"] } else { [] }
  })
}

test "a sign-out in another tab leaves no notice for the next person" {
  play(() => {
    Estate { office, ann, photos, .. } = open_estate()
    tab = sit_down(ann, photos)
    say_no_offline(tab)
    other = open_tab("/", browser: "Ann")
    other.click("Account menu")
    other.click("Sign out")
    sign_in_by_form(other, "bo", "a-password")
    expect notices(tab) == []
    tab.reload()
    expect tab.is_visible("Bo") and notices(tab) == [] and photos.recorders_of_no(office) == []
  })
}
