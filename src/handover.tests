// A witness signs in on the reader's device, which is then handed back.
import test_tabs { BrowserTab, css, open_tab }
import server/scenarios
import ./account { sign_in_by_form }
import ./creche { Creche, open_creche }
import ./main { play }

with scenarios, test_tabs

fn hand_over(tab: BrowserTab) {
  tab.visit("/witness")
  tab.click("Let a witness sign in here")
}

fn asks_for_sign_in(tab: BrowserTab) -> Bool {
  tab.texts(css("button")).has("Sign in") and not tab.is_visible("Account menu")
}

// These may come between the button and the sign-in.
type Detour = direct | reload | back | new_tab | forgotten_password

test "wherever the witness signs in, no other screen can be used, however it's reached" {
  set_time_limit(5m)
  play(() => {
    Creche { ann, photos, .. } = open_creche()
    first = ann.open_tab("/permissions")
    hand_over(first)
    detour = each(Detour.all)
    tab = if detour is :new_tab { open_tab("/", browser: "Ann") } else { first }
    match detour {
      :direct | :new_tab => {}
      :reload => tab.reload()
      :back => tab.back()
      :forgotten_password => {
        tab.click("Forgot your password?")
        tab.click("Back")
      }
    }

    sign_in_by_form(tab, "admin", "a-password")
    expect tab.is_visible("No answers are waiting.")
    for link in ["Children", "Permissions", "Understanding", "Form"] {
      tab.click(link)
      expect asks_for_sign_in(tab)
      tab.back()
      expect tab.is_visible("No answers are waiting.")
    }

    paths: List<Text> = [
      "/",
      "/account",
      "/people",
      "/permissions",
      "/understanding",
      "/sections",
      "/sections/new",
      "/sections/{photos.section_id}/tamil",
      "/children/{photos.child_id}",
      "/children/{photos.child_id}/{photos.section_id}",
    ]

    for path in paths {
      tab.visit(path)
      expect asks_for_sign_in(tab)
      tab.back()
      expect asks_for_sign_in(tab) or tab.address() == "/witness"
    }
  })
}
