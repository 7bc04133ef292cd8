import calls { Edit }
import sim
import tasks
import test_tabs { BrowserTab, css }
import server/scenarios { wait }
import ./consent_form { Name }
import ./creche {
  Creche, Estate, Stop, move, new_child, new_sibling, open_creche, open_estate, rani,
  restart_with_clock_set_back,
}
import ./families { Family }
import ./main { play }
import ./records
import ./state { Names }
import ./understanding

with scenarios, test_tabs

fn correct_by_form(tab: BrowserTab, field: Str, typed: Str) {
  tab.click("Change")
  tab.click("Correct the details")
  tab.type(field, typed)
  tab.click("Save")
}

fn changes_on(tab: BrowserTab) -> List<Text> { tab.texts(css(".corrections .what")) }

test "a form lists each change of name, and a sister's lists just the parent's" {
  play(() => {
    Creche { office, ann, bo, photos } = open_creche()
    mala = new_sibling(ann, "Mala", "Selvi")
    photos.give_permission(ann, bo)
    rates = office.send(Server.understanding.overview())
    tab = office.open_tab("/children/{photos.child_id}")
    expect not tab.is_visible("Corrections")
    correct_by_form(tab, "Parent's name", "Kumari")
    wait(2h)
    correct_by_form(tab, "Child's name", "Kevin")

    changes: List<Text> = [
      "Devi changed the parent's name from “Selvi” to “Kumari”.",
      "Devi changed the child's name from “Kavin” to “Kevin”.",
    ]

    anns = ann.open_tab("/children/{photos.child_id}")
    expect changes_on(tab) == changes and changes_on(anns) == changes
    times = anns.texts(css(".corrections time"))
    expect times[0].contains("9:00") and times[1].contains("11:00")
    expect anns.texts(css("article .badge")) == ["Yes, witnessed"]
    expect changes_on(ann.open_tab("/children/{mala}")) == changes[..1]
    expect office.send(Server.understanding.overview()) == rates
  })
}

test "a printed form lists its corrections" {
  play(() => {
    Creche { office, photos, .. } = open_creche()
    tab = office.open_tab("/children/{photos.child_id}")
    correct_by_form(tab, "Home", "Line 5")
    tab.set_printing(true)
    expect changes_on(tab) == ["Devi changed the home from “Line 4” to “Line 5”."]
    expect tab.is_visible(css(".corrections time")) and not tab.is_visible("Print")
  })
}

test "a change that's undone is listed twice, and a new language or a refusal isn't listed" {
  play(() => {
    Creche { office, ann, photos, .. } = open_creche()
    (mala, neighbour) = (new_sibling(ann, "Mala", "Selvi"), new_child(ann, "Nimal", "Kumari"))
    tab = office.open_tab("/children/{photos.child_id}")
    correct_by_form(tab, "Home", "Line 5")
    correct_by_form(tab, "Home", "Line 4")
    correct_by_form(tab, "Home", "Line 4")
    correct_by_form(tab, "Parent's language", "Sinhala")
    correct_by_form(tab, "Parent's name", "Kumari")
    expect tab.is_visible("A parent with that name and home is already listed.")

    for id in [photos.child_id, mala] {
      expect changes_on(ann.open_tab("/children/{id}")) == [
        "Devi changed the home from “Line 4” to “Line 5”.",
        "Devi changed the home from “Line 5” to “Line 4”.",
      ]
    }

    expect changes_on(ann.open_tab("/children/{neighbour}")) == []
  })
}

fn correction(was: Family, child_name: Str, name: Str, home: Str) -> Edit<Family> {
  Edit.of(was, Family { child_name, parent: ParentDetails { ..was.parent, name, home } })
}

test "each detail of one save is listed, and saves keep their order if the clock is set back" {
  play(() => {
    Creche { office, ann, photos, .. } = open_creche()
    (kavin, mala) = (photos.child_id, new_sibling(ann, "Mala", "Selvi"))
    enrolled = ann.send(Server.records.of_child(kavin)).family
    _ = office.send(
      Server.families.correct(kavin, correction(enrolled, "Kevin", "selvi", "Line 5"))
    )
    restart_with_clock_set_back(each(Stop.all))
    sister = ann.send(Server.records.of_child(mala)).family
    _ = office.send(Server.families.correct(mala, correction(sister, "Nila", "Kumari", "Line 5")))

    listed = [kavin, mala].map(id => {
      ann.send(Server.records.of_child(id)).changes.map(it => "{it.was} > {it.became}")
    })

    expect listed[0] == ["Kavin > Kevin", "Selvi > selvi", "Line 4 > Line 5", "selvi > Kumari"]
    expect listed[1] == ["Selvi > selvi", "Line 4 > Line 5", "Mala > Nila", "selvi > Kumari"]
  })
}

test "of two corrections of a parent at once, just the one that's saved is listed" (
  _seed: sim.Seed,
) {
  play(() => {
    Creche { office, ann, photos, .. } = open_creche()
    ids = [photos.child_id, new_sibling(ann, "Mala", "Selvi")]
    shown = ids.map(id => ann.send(Server.records.of_child(id)).family)
    replies = simulate(only: [], () => tasks.map_index(2, i => {
      change = correction(shown[i], shown[i].child_name, "Kumari {i}", "Line 4")
      office.post_call(Server.families.correct(ids[i], change))
    }))

    expect replies.count(reply => reply.status() == 200) == 1
    form = photos.form(ann)
    expect form.changes.map(it => "{it.was} > {it.became}") == ["Selvi > {form.family.parent.name}"]
  })
}

test "a form lists a change of parent as it was, among both parents' corrections" {
  play(() => {
    Estate { office, photos, malas_photos, .. } = open_estate()
    [kavins, malas] =
      [copy photos, malas_photos].map(it => office.open_tab("/children/{it.child_id}")) else never
    correct_by_form(kavins, "Child's name", "Kevin")
    move(office, [photos], :unlisted(rani))
    correct_by_form(malas, "Parent's name", "Selvy")
    kavins.reload()
    correct_by_form(kavins, "Home", "Line 8")
    expect changes_on(kavins) == [
      "Devi changed the child's name from “Kavin” to “Kevin”.",
      "Devi changed who answers from Selvi (Line 4) to Rani (Line 7).",
      "Devi changed the name of Selvy (Line 4) from “Selvi” to “Selvy”.",
      "Devi changed the home of Rani (Line 8) from “Line 7” to “Line 8”.",
    ]

    malas.reload()
    expect changes_on(malas) == ["Devi changed the parent's name from “Selvi” to “Selvy”."]
    expect malas.is_visible("Selvy · Line 4 · Tamil")
  })
}

test "a parent who has no children left is still listed, and her correction is on their forms" {
  play(() => {
    Estate { office, photos, malas_photos, .. } = open_estate()
    move(office, [copy photos, malas_photos], :unlisted(rani))
    tab = office.open_tab("/")
    tab.click("Enrol a child")
    tab.click("Their parent is already listed")
    tab.type("Child's name", "Nila")
    tab.type(css("[role=combobox]"), "Selvi")
    tab.click("Selvi (Line 4)")
    tab.click("Enrol")
    correct_by_form(tab, "Home", "Line 5")
    expect tab.texts(css("h1")) == ["Nila"]
    expect changes_on(tab) == ["Devi changed the home from “Line 4” to “Line 5”."]
    expect changes_on(office.open_tab("/children/{photos.child_id}")) == [
      "Devi changed who answers from Selvi (Line 4) to Rani (Line 7).",
      "Devi changed the home of Selvi (Line 5) from “Line 4” to “Line 5”.",
    ]
  })
}

fn correct_home(office: scenarios.TestClient, id: Text, child_name: Str, home: Str) {
  shown = office.send(Server.records.of_child(id)).family
  _ = office.send(
    Server.families.correct(id, correction(shown, child_name, shown.parent.name, home))
  )
}

test "two parents' changes are listed once each, in order even if the clock is set back" {
  play(() => {
    Estate { office, ann, selvi, photos, malas_photos, .. } = open_estate()
    nimal = ann.send(Server.families.enrol(Family { child_name: "Nimal", parent: rani }))
    ranis_id = ann.send(Server.records.of_child(nimal)).parent_id
    correct_home(office, nimal, "Namal", "Line 8")
    correct_home(office, malas_photos.child_id, "Mala", "Line 5")
    restart_with_clock_set_back(each(Stop.all))
    for id in [copy ranis_id, selvi, ranis_id] { move(office, [copy photos], :listed(id)) }
    correct_home(office, photos.child_id, "Kevin", "Line 9")

    changes = photos.form(ann).changes
    expect changes.map(it => "{it.was} > {it.became}") == [
      "Line 7 > Line 8",
      "Line 4 > Line 5",
      "Selvi (Line 5) > Rani (Line 8)",
      "Rani (Line 8) > Selvi (Line 5)",
      "Selvi (Line 5) > Rani (Line 8)",
      "Kavin > Kevin",
      "Line 8 > Line 9",
    ]
  })
}

fn new_home(home: Name, at: Duration, order: Str = "") -> Correction {
  was = Names { child: "Kavin", parent: "Selvi", home: "Line 4" }
  made = Stamp { staff_id: "devi", at: Moment.epoch() + at }
  Correction { child_id: "kavin", was, became: Names { ..was, home }, made, order }
}

test "corrections from before parents could change come first, and keep each parent's order" {
  selvis = [new_home("b", 5h), new_home("c", 1h), new_home("e", 2h, order: "1")]
  ranis = [new_home("a", 3h), new_home("d", 6h), new_home("f", 0h, order: "2")]
  saves = correction_saves(State {}, selvis, "kavin", none)
    + correction_saves(State {}, ranis, "kavin", none)
  expect oldest_first(saves).map(it => it.became) == ["a", "b", "c", "d", "e", "f"]
}
