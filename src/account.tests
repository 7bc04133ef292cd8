// Scenes get their staff from `supervisor` and `joined`, and from people.tests.
import test_tabs { open_tab }
import server/scenarios { Checkpoint, TestClient, anonymous, as_user, becomes_true, last_as_reply }
import ./main { play }
import ./people { invited }
import ./screens { sign_in_by_form }

// Returns a caregiver who has accepted their invitation.
pub fn joined(name: Str) -> TestClient { invited(name).0 }

// The settings in `play` add this supervisor.
pub fn supervisor() -> TestClient { signed_in("admin") }

// Returns the code in the newest mail to them, which starts with a link that ends in it.
pub fn mailed_code(name: Str, since: Checkpoint) -> Text {
  to_them: Text = "MAIL {name.lower_ascii()}@example.com"
  expect becomes_true(20s, () => not since.outgoing_calls(to_them).is_empty())
  line = copy last_as_reply(since.outgoing_calls(to_them)).body.lines()[0]
  Text(line.cut('#').1 else line)
}

pub fn signed_in(name: Str) -> TestClient {
  signing_in = Server.account.sign_in("{name}@example.com", "a-password")
  as_user(name).with_login(anonymous().post_call(signing_in))
}

pub fn signed_in_as_witness(name: Str) -> TestClient {
  signing_in = Server.account.sign_in_as_witness("{name}@example.com", "a-password")
  as_user("{name} as a witness").with_login(anonymous().post_call(signing_in))
}

test "signing in takes the right password, which its owner can change" with scenarios, test_tabs {
  play(() => {
    (_, tab) = (joined("ann"), open_tab("/"))
    sign_in_by_form(tab, "ann", "a-wrong-one")
    expect tab.is_visible("Those details don't match an account.")
    sign_in_by_form(tab, "ann", "a-password")
    tab.visit("/account")
    tab.type("Current password", "a-password")
    tab.type("New password", "another-password")
    tab.click("Change password")
    expect tab.is_visible("Your password has been changed.")
  })
}

test "nobody signs in before they've used the link in their invitation" with scenarios {
  play(() => {
    supervisor().send(Server.people.invite("ann", "ann@example.com", :caregiver))
    expect anonymous().send(Server.account.sign_in("ann@example.com", "a-password")) fails _
  })
}

test "choosing a language keeps the rest of the address" with scenarios, test_tabs {
  play(() => {
    (path, is_signed_in) =
      each(("/", false), ("/reset", false), ("/forgot-password", false), ("/witness", true))
    (query, fragment) = each(("", ""), ("", "#a-code"), ("section=1", "#a-code"))
    address: Text = if query.is_empty() { "{path}{fragment}" } else { "{path}?{query}{fragment}" }
    tab = if is_signed_in { supervisor().open_tab(address) } else { open_tab(address) }
    if is_signed_in { tab.click("Account menu") }
    tab.click("සිංහල")

    (before, after) = tab.address().cut('#')
    expect before.starts_with("{path}?") and before.contains("lang=si") and before.contains(query)
    expect after == fragment.strip_prefix("#")
  })
}
