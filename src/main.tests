// Scenes run the real main on a simulated network, disk and clock.
import test_tabs { css, open_tab }
import server/scenarios
import ./account { joined, mailed_code }  // `joined` is here so that stet eval has it
import ./screens { sign_in_by_form, take_a_look }

// Starts the server and runs a scene.
pub fn play(scene: fn()) {
  settings: [Str] = [
    "ADMIN_NAME=Devi",
    "ADMIN_EMAIL=admin@example.com",
    "ADMIN_PASSWORD=a-password",
    "SMTP={scenarios.mail_relay_address("smtp")}",
    "MAIL_FROM=app@example.com",
    "SITE_URL=https://app.example",
  ]

  scenarios.run(main, settings: settings, scene)
}

test "README.md's example goes from an empty server to a witnessed yes" with scenarios, test_tabs {
  play(() => {
    (tab, since) = (open_tab("/"), scenarios.checkpoint())
    sign_in_by_form(tab, "admin", "a-password")
    for label in [
      "Write the form",
      "Start with four suggested sections",
      "Children",
      "Enrol a child",
    ] {
      tab.click(label)
    }

    tab.type("Child's name", "Kavin")
    tab.type("Parent's name", "Selvi")
    tab.type("Home", "Line 4")
    tab.type("Parent's language", "Tamil")
    for label in ["Enrol", "Read aloud"] { tab.click(label) }
    third_reply = "வைத்தியசாலைக்கு உடனே கொண்டு போவீர்கள்"
    expect tab.texts(css(".choice [lang=ta]"))[2] == third_reply
    tab.click(css("label", text: third_reply))
    for label in ["Record the reply", "Record a yes", "Account menu", "Staff"] { tab.click(label) }

    tab.type("Their name", "Bo")
    tab.type("Their email", "bo@example.com")
    tab.click("Invite")
    tab.visit("/reset#{mailed_code("Bo", since)}")
    tab.type("Password", "rain-on-the-hills")
    for label in ["Set password", "Sign in with it"] { tab.click(label) }
    sign_in_by_form(tab, "bo", "rain-on-the-hills")

    tab.click("Witness 1")
    take_a_look()
    for label in ["I heard them say yes", "Permissions"] { tab.click(label) }
    expect tab.texts(css(".section-bar h2, .allowed a")) == ["Emergency treatment", "Kavin"]
  })
}
