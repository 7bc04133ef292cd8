// What the staff do on the page, in the scenes of more than one feature.
import test_tabs { BrowserTab, css }
import server/scenarios { TestClient, becomes_true, wait }
import ./creche { Item }
import ./people

pub fn sign_in_by_form(tab: BrowserTab, name: Str, password: Str) {
  tab.type("Email", "{name}@example.com")
  tab.type("Password", password)
  tab.click("Sign in")
}

// The supervisor disables their account for a moment, under the screen that they have open.
pub fn end_session(office: TestClient, name: Str, tab: BrowserTab) {
  id = office.send(Server.people.list()).filter(it => it.name == name)[0].id
  for is_disabled in [true, false] { office.send(Server.people.set_disabled(id, is_disabled)) }
  expect becomes_true(60s, () => tab.is_visible("Your session has ended."))
}

pub fn reading_address(item: Item) -> Text { "/children/{item.child_id}/{item.section_id}" }

// Opens the reading screen.
pub fn sit_down(staff: TestClient, item: Item) -> BrowserTab {
  staff.open_tab(reading_address(item))
}

// The signal comes back only after the page has given up on the no.
pub fn say_no_offline(tab: BrowserTab) {
  tab.set_network(:offline)
  tab.click("Record a no")
  wait(1m)
  tab.set_network(:ok)
  wait(10s)
}

// A witness reads what's on the screen before pressing anything, by when any pause is over.
pub fn take_a_look() { wait(3s) }

// This looks far more often than `becomes_true`, so that what follows is timed from the change.
pub fn wait_until(is_so: fn() -> Bool) {
  for _ in 0..500 {
    if is_so() { return }
    wait(20ms)
  }

  expect is_so()
}

// Gives "Has permission", "The parent said no" and "No permission yet" for the item's section. Each
// has its children, and after each child, what it says of their parents.
pub fn permission_lists(staff: TestClient, item: Item) -> List<Text> {
  tab = staff.open_tab("/permissions?section={item.section_id}")
  shown = ["allowed", "refused", "unsettled"].map(
    it => tab.texts(css(".{it} li a, .{it} small")).join(", ")
  )
  tab.close()
  shown
}
