import test_tabs { css }
import server/scenarios { becomes_true }
import ./consent
import ./creche {
  Creche, Estate, Item, move, new_section, new_sibling, open_creche, open_estate, rani, right,
  witnesses, wrong,
}
import ./main { play }
import ./screens { reading_address, sign_in_by_form, sit_down, take_a_look }

with scenarios, test_tabs

test "a witness is offered just the answers that they had no part in" {
  play(() => {
    Creche { office, ann, bo, photos } = open_creche()
    [walks, meals, naps] = ["Walks", "Meals", "Naps"].map(name => Item {
      ..photos,
      section_id: new_section(office, name),
    }) else never

    photos.agree(ann)
    walks.say_no(office)
    meals.reply(bo, wrong)
    meals.agree(ann)
    naps.reply(ann, right)

    tab = bo.open_tab("/witness")
    expect tab.texts(css("nav .badge")) == ["2"] and tab.is_visible("Parent: Selvi (Line 4)")
    expect tab.texts(css("h3")) == ["Photos", "Walks", "Meals"]
    expect tab.texts(css("small span"))
      == ["Recorded by Ann", "Recorded by Devi", "Recorded by Ann"]
    take_a_look()
    tab.click("I heard them say yes")
    take_a_look()
    tab.click("I heard them say no")
    expect tab.texts(css("h3")) == ["Meals"] and tab.count(css("nav .badge")) == 0
    expect photos.progress(bo).stage == :witnessed(:yes)
      and walks.progress(bo).stage == :witnessed(:no)
    expect meals.witness(bo, :yes) fails e and tab.is_visible(e.message)
  })
}

test "a reader hands their device to the witness" {
  play(() => {
    Creche { ann, photos, .. } = open_creche()
    photos.agree(ann)
    tab = ann.open_tab("/children/{photos.child_id}")
    tab.click("Waiting for a witness")
    expect not tab.is_visible("I heard them say yes")
    tab.click("Let a witness sign in here")
    sign_in_by_form(tab, "bo", "a-password")
    take_a_look()
    tab.click("I heard them say yes")
    expect tab.is_visible("No answers are waiting.")
  })
}

test "a witness who doesn't finish is asked to sign in before anything is read in their name" {
  play(() => {
    Creche { ann, photos, .. } = open_creche()
    mala = Item { ..photos, child_id: new_sibling(ann, "Mala", "Selvi") }
    photos.agree(ann)
    first = ann.open_tab("/witness")
    first.click("Let a witness sign in here")
    sign_in_by_form(first, "bo", "a-password")
    take_a_look()
    first.click("I heard them say yes")

    tab = if each(false, true) { test_tabs.open_tab("/witness", browser: "Ann") } else { first }
    tab.visit(reading_address(mala))
    expect not tab.is_visible("Record a no") and not tab.is_visible("The parent")
    sign_in_by_form(tab, "bo", "a-password")
    tab.click("Record a no")
    tab.visit("/children/{mala.child_id}")
    expect tab.texts(css(".what")) == ["Bo recorded a no."]
  })
}

test "a witness who heard no yes sets it aside, and is offered the earlier no again" {
  play(() => {
    Creche { ann, bo, photos, .. } = open_creche()
    photos.say_no(ann)
    photos.agree(ann)
    tab = bo.open_tab("/witness")
    take_a_look()
    tab.click("They didn't say yes")
    tab.click("Set it aside")
    expect tab.texts(css("article .badge")) == ["No, needs a witness"]
  })
}

test "a witness is told if a no overtakes their confirmation of the yes" {
  play(() => {
    Creche { ann, bo, photos, .. } = open_creche()
    photos.agree(ann)
    tab = bo.open_tab("/witness")
    take_a_look()
    tab.set_network(:late_request(2s))
    tab.click("I heard them say yes")
    photos.say_no(ann)
    expect becomes_true(
      10s,
      () => tab.is_visible("The parent's answer has changed since you saw it."),
    )
    expect photos.progress(bo).stage == :waiting(:no)
  })
}

test "a no that follows another is on record too, and its recorder can't witness it" {
  play(() => {
    Creche { office, ann, bo, photos } = open_creche()
    photos.say_no(ann)
    tab = sit_down(bo, photos)
    tab.click("Read it again")
    tab.click("Record a no")
    expect tab.is_visible("The no is recorded, and counts from now.")

    tab.visit("/witness")
    expect not tab.is_visible("I heard them say no")
    photos.witness(office, :no)
    photos.say_no(office)
    tab.visit("/children/{photos.child_id}")
    expect tab.texts(css(".what")) == [
      "Ann recorded a no.",
      "Bo recorded a no.",
      "Devi witnessed the no.",
      "Devi recorded a no.",
    ]
  })
}

test "the witness is told which parent gave each answer" {
  play(() => {
    Estate { office, ann, bo, photos, walks, .. } = open_estate()
    walks.say_no(ann)
    move(office, [copy photos], :unlisted(rani))
    photos.agree(ann)
    tab = bo.open_tab("/witness")
    expect tab.texts(css("section hgroup p, article h3, article strong"))
      == ["Photos", "Parent: Rani (Line 7)", "Walks", "Parent: Selvi (Line 4)"]
    take_a_look()
    tab.click("I heard them say no")
    expect tab.texts(css("section hgroup p, article h3, article strong"))
      == ["Photos", "Parent: Rani (Line 7)"]
  })
}

test "when two parents have answered a section, only the later answer is offered" {
  play(() => {
    Estate { office, ann, bo, photos, .. } = open_estate()
    photos.say_no(ann)
    selvis_no = photos.progress(ann).reading_id
    move(office, [copy photos], :unlisted(rani))
    if each(false, true) { photos.agree(ann) } else { photos.say_no(ann) }
    expect bo.open_tab("/witness").texts(css("article strong")) == ["Parent: Rani (Line 7)"]
    expect bo.send(Server.consent.witness(selvis_no, :no)) fails _
    expect photos.form(ann).entries[0].standing.stage == :waiting(:no)
  })
}

test "a yes that waited at a change isn't offered, and can't be confirmed from an old screen" {
  play(() => {
    Estate { office, ann, bo, photos, walks, .. } = open_estate()
    photos.agree(ann)
    walks.reply(ann, right)
    tab = bo.open_tab("/witness")
    take_a_look()
    tab.set_network(:late_request(2s))
    tab.click("I heard them say yes")
    move(office, [copy photos], :unlisted(rani))
    expect becomes_true(
      10s,
      () => tab.is_visible("The parent's answer has changed since you saw it."),
    )
    expect bo.open_tab("/witness").is_visible("No answers are waiting.")
    expect photos.progress(bo).stage == :unread and walks.progress(bo).stage == :unread
  })
}

test "a yes is witnessed after the child has left, and counts once they're back" {
  play(() => {
    Estate { office, ann, bo, photos, .. } = open_estate()
    photos.agree(ann)
    form = office.open_tab("/children/{photos.child_id}")
    for label in ["Change", "Has left"] { form.click(label) }
    tab = bo.open_tab("/witness")
    take_a_look()
    tab.click("I heard them say yes")
    expect witnesses(photos.form(ann)) == ["Photos yes Bo"]
    tab.click("Permissions")
    expect tab.texts(css("main li a")) == ["Mala"]

    for label in ["Change", "Has come back"] { form.click(label) }
    expect becomes_true(15s, () => tab.texts(css(".allowed a")) == ["Kavin"])
  })
}
