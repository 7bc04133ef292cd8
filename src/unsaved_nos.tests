// A no that the page gives up on is named on every screen, until it's saved or discarded.
import test_tabs { BrowserTab, css }
import server/scenarios { TestClient, becomes_true, wait }
import ./account { sign_in_by_form }
import ./creche { Item }
import ./main { play }
import ./records
import ./takeovers { Estate, move, open_estate, rani }

with scenarios, test_tabs

const kavins_photos = "Selvi (Line 4) said no to “Photos” for Kavin."
const malas_walks = "Selvi (Line 4) said no to “Walks” for Mala."

fn notices(tab: BrowserTab) -> List<Text> { tab.texts(css(".unsaved-no .whose")) }

fn press_in_notice(tab: BrowserTab, notice: Str, label: Str) {
  tab.click(test_tabs.in_row(notice, label))
}

fn sit_down(staff: TestClient, item: Item) -> BrowserTab {
  staff.open_tab("/children/{item.child_id}/{item.section_id}")
}

// Gives the name of whoever recorded each no to that section.
fn recorders(item: Item, staff: TestClient) -> List<Text> {
  entries = staff.send(Server.records.of_child(item.child_id)).entries
  readings = entries.filter(it => it.section_id == item.section_id).flat_map(it => it.readings)
  readings
    .flat_map(it => it.events)
    .filter(it => it.what is :recorded(:no))
    .map(it => it.staff_name)
}

fn say_no_offline(tab: BrowserTab) {
  tab.set_network(:offline)
  tab.click("Record a no")
  wait(1m)
  tab.set_network(:ok)
  wait(10s)
}

test "a no that's lost with the signal is named on each screen, and can be sent again" {
  play(() => {
    estate = open_estate()
    Estate { ann, photos, .. } = copy estate
    estate.agree(photos)
    tab = sit_down(ann, photos)
    tab.set_network(:offline)
    tab.click("The parent now says no")
    tab.click("Record a no")
    tab.click("Next section")
    wait(1m)
    tab.set_network(:ok)
    wait(10s)
    expect notices(tab) == [kavins_photos] and tab.is_visible("This no may not be saved.")

    wait(10m)
    for link in ["Children", "Permissions"] {
      tab.click(link)
      expect notices(tab) == [kavins_photos]
    }

    expect tab.texts(css(".allowed a")) == ["Kavin"]
    tab.click("Send it again")
    expect notices(tab) == [] and tab.texts(css(".refused a")) == ["Kavin"]
    expect recorders(photos, ann) == ["Ann"]
  })
}

test "two lost nos outlast a failed try and a canceled handover, and each goes by itself" {
  play(() => {
    Estate { ann, photos, walks, malas_photos, .. } = open_estate()
    tab = sit_down(ann, photos)
    say_no_offline(tab)
    for link in ["Children", "Mala", "Read aloud", "Walks: Not read yet"] { tab.click(link) }
    say_no_offline(tab)
    expect notices(tab) == [kavins_photos, malas_walks]

    tab.set_network(:offline)
    press_in_notice(tab, kavins_photos, "Send it again")
    expect notices(tab) == [kavins_photos, malas_walks]
    wait(1m)
    tab.set_network(:ok)
    wait(10s)
    tab.click("Witness")
    tab.click("Let a witness sign in here")
    tab.click("Cancel")
    expect tab.is_visible("Account menu") and notices(tab) == [kavins_photos, malas_walks]

    press_in_notice(tab, kavins_photos, "Send it again")
    expect notices(tab) == [malas_walks] and recorders(photos, ann) == ["Ann"]
    for answer in ["Cancel", "Discard"] {
      expect notices(tab) == [malas_walks]
      wait(1s)
      press_in_notice(tab, malas_walks, "Discard")
      tab.click(css("dialog button", text: answer))
    }

    wait(1m)
    expect notices(tab) == []
    expect Item { ..walks, child_id: malas_photos.child_id }.sitting(ann).progress is none
  })
}

test "a lost no is still the same parent's, when it's sent after another has taken over" {
  play(() => {
    Estate { office, ann, photos, .. } = open_estate()
    tab = sit_down(ann, photos)
    say_no_offline(tab)
    move(office, [copy photos], :unlisted(rani))
    wait(15s)
    expect notices(tab) == [kavins_photos]
    tab.click("Send it again")
    form = ann.send(Server.records.of_child(photos.child_id))
    expect form.entries[0].readings.map(it => it.whose?.name else "") == ["Selvi"]
    expect notices(tab) == [] and recorders(photos, ann) == ["Ann"]
  })
}

test "signing out asks first, and whoever signs in next gets no notice" {
  play(() => {
    Estate { ann, photos, .. } = open_estate()
    tab = sit_down(ann, photos)
    say_no_offline(tab)
    for answer in ["Cancel", "Discard and sign out"] {
      expect notices(tab) == [kavins_photos]
      tab.click("Account menu")
      tab.click("Sign out")
      tab.click(answer)
    }

    sign_in_by_form(tab, "bo", "a-password")
    wait(1m)
    expect tab.is_visible("Enrol a child") and notices(tab) == [] and recorders(photos, ann) == []
    expect tab.browser_messages() == []
  })
}
