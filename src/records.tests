import test_tabs { css }
import server/scenarios { wait }
import ./creche {
  Creche, Estate, move, new_section, open_creche, open_estate, rani, rewrite_tamil, right, wrong,
}
import ./main { play }
import ./sections

with scenarios, test_tabs

test "a child's form says who did what and when, and keeps the words that the parent heard" {
  play(() => {
    Creche { office, ann, bo, photos } = open_creche()
    photos.reply(bo, wrong, :sinhala)
    photos.set_aside(ann)
    photos.agree(ann)
    wait(2h)
    photos.witness(bo, :yes)
    rewrite_tamil(office, photos.section_id, "Photos")

    tab = ann.open_tab("/children/{photos.child_id}")
    expect tab.texts(css("article .badge")) == ["Yes, witnessed"]
    expect tab.texts(css(".heard")) == ["This is about Tamil Photos."]
    expect tab.texts(css("q")) == ["The manager", "The parent"]
    expect tab.texts(css(".what")) == [
      "Bo read it aloud. It wasn't understood.",
      "Ann set this reading aside.",
      "Ann read it aloud. The reply was correct.",
      "Ann recorded a yes.",
      "Bo witnessed the yes.",
    ]

    times = tab.texts(css("time"))
    expect times[3].contains("9:00") and times[4].contains("11:00")
  })
}

test "a no replaces a yes, and stands while the section is read again" {
  play(() => {
    Creche { ann, bo, photos, .. } = open_creche()
    photos.give_permission(ann, bo)
    photos.say_no(ann)
    photos.witness(bo, :no)
    photos.reply(ann, right, :sinhala)

    tab = ann.open_tab("/children/{photos.child_id}")
    expect tab.texts(css("article .badge")) == ["No, witnessed"]
    expect tab.texts(css(".heard")) == ["This is about Tamil Photos."]
    expect tab.texts(css(".what"))[3..5] == ["Ann recorded a no.", "Bo witnessed the no."]

    photos.say_yes(ann)
    tab.reload()
    expect tab.texts(css(".heard")) == ["This is about Tamil Photos."]
  })
}

test "a retired section stays on a form only if something was recorded for it" {
  play(() => {
    Creche { office, ann, photos, .. } = open_creche()
    photos.say_no(ann)
    for id in [copy photos.section_id, new_section(office, "Walks")] {
      office.send(Server.sections.set_retired(id, true))
    }

    tab = ann.open_tab("/children/{photos.child_id}")
    expect tab.texts(css("article h2")) == ["Photos"] and tab.is_visible("Retired")
  })
}

test "a supervisor corrects a family's details, and says that the child has left" {
  play(() => {
    Creche { office, ann, photos, .. } = open_creche()
    expect not ann.open_tab("/children/{photos.child_id}").is_visible("Change")
    tab = office.open_tab("/children/{photos.child_id}")
    tab.click("Change")
    tab.click("Correct the details")
    tab.type("Child's name", "Kavinash")
    tab.type("Home", "Line 7")
    tab.click("Save")
    expect tab.is_visible("Kavinash") and tab.is_visible("Selvi · Line 7 · Tamil")
    tab.click("Change")
    tab.click("Has left")
    expect tab.is_visible("This child has left the crèche.")
  })
}

test "after a change, a form says whose each reading was and which yes it ended, in print too" {
  play(() => {
    Estate { office, ann, bo, selvi, photos, walks, malas_photos } = open_estate()
    for item in [copy photos, copy malas_photos] { item.give_permission(ann, bo) }
    walks.agree(ann)
    walks.say_no(ann)
    move(office, [copy photos], :unlisted(rani))
    walks.agree(ann)
    walks.say_no_as(bo, selvi)
    photos.reply(ann, wrong)
    move(office, [copy photos], :listed(selvi))

    tab = ann.open_tab("/children/{photos.child_id}")
    if each(false, true) { tab.set_printing(true) }
    (selvis, ranis) = ("Parent: Selvi (Line 4)", "Parent: Rani (Line 7)")
    expect tab.texts(css("article h3, article .what")) == [
      selvis,
      "Ann read it aloud. The reply was correct.",
      "Ann recorded a yes.",
      "Bo witnessed the yes.",
      "Devi changed who answers, which ended this yes.",
      ranis,
      "Ann read it aloud. It wasn't understood.",
      "Devi changed who answers, which ended this reading.",

      // It was a no that ended each yes to Walks, so neither is put down to a change.
      selvis,
      "Ann read it aloud. The reply was correct.",
      "Ann recorded a yes.",
      "Ann recorded a no.",
      ranis,
      "Ann read it aloud. The reply was correct.",
      "Ann recorded a yes.",
      selvis,
      "Bo recorded a no.",
    ]

    expect tab.count(css(".corrections .what")) == 2
    expect ann.open_tab("/children/{malas_photos.child_id}").count(css("article h3")) == 0
  })
}
