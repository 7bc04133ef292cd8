import test_tabs { css, open_tab }
import server/scenarios { anonymous, checkpoint }
import ./account { joined, mailed_code, signed_in, supervisor }
import ./main { play }
import ./people
import ./screens { sign_in_by_form }

test "a mailed link replaces a forgotten password, and works once" with scenarios, test_tabs {
  play(() => {
    (old_session, tab, since) = (joined("ann"), open_tab("/"), checkpoint())
    tab.click("Forgot your password?")
    tab.type("Email", "ann@example.com")
    tab.click("Send a link")
    code = mailed_code("ann", since)

    tab.visit("/reset#{code}")
    tab.type("Password", "another-password")
    tab.click("Set password")
    tab.click("Sign in with it")
    sign_in_by_form(tab, "ann", "another-password")
    expect tab.is_visible("Account menu")
    expect old_session.send(Server.account.me()) fails e and e.kind is :signed_out
    expect anonymous().send(Server.reset.set_password(code, "a-third-password")) fails _
  })
}

test "an invitation still works after its page is put into Tamil" with scenarios, test_tabs {
  play(() => {
    (office, since) = (supervisor(), checkpoint())
    office.send(Server.people.invite("Ann", "ann@example.com", :caregiver))
    tab = open_tab("/reset#{mailed_code("ann", since)}")
    tab.click("தமிழ்")
    tab.type("கடவுச்சொல்", "a-password")
    tab.click("கடவுச்சொல்லை அமைக்க")
    expect tab.texts(css("main [role=status]")).has("உங்கள் கடவுச்சொல் அமைக்கப்பட்டது.")
    expect signed_in("ann").send(Server.account.me()).name == "Ann"
  })
}
