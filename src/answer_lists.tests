// A witness confirms several answers in one call.
import calls { Edit, Seen }
import sim
import tasks
import server/scenarios { TestClient }
import ./creche {
  Estate, Item, add_medicine, move, open_estate, rani, rewrite_tamil, right, witnesses,
}
import ./families { Family, ParentDetails }
import ./main { play }
import ./sections
import ./witnessing { AnswerList }
import ./consent

with scenarios

fn list_for(staff: TestClient, item: Item) -> AnswerList {
  staff.send(Server.witnessing.answer_list(item.child_id))
}

fn lines(list: AnswerList) -> List<Text> {
  list.answers.map(it => "{it.heading.name} {it.choice.name}")
}

fn confirm(staff: TestClient, list: AnswerList) {
  staff.send(Server.witnessing.confirm_list(Seen.of(list)))
}

type Upset =
  | taken_back
  | set_aside
  | answered_afresh
  | witnessed
  | moved
  | moved_back
  | retitled
  | parent_renamed

test "none is confirmed if any one has changed, wherever it is on the list" {
  set_time_limit(5m)
  play(() => {
    estate = open_estate()
    Estate { office, ann, bo, selvi, photos, walks, .. } = copy estate
    items = [copy photos, walks, add_medicine(estate)]
    for item in items { item.agree(ann) }
    list = list_for(bo, photos)
    at = each(0..3)
    item = items[at]
    upset = each(Upset.all)
    match upset {
      :taken_back => item.say_no(ann)
      :set_aside | :answered_afresh => item.set_aside(ann)
      :witnessed => item.witness(office, :yes)
      :moved | :moved_back => move(office, [copy item], :unlisted(rani))
      :retitled => rewrite_tamil(office, item.section_id, list.answers[at].heading.name)
      :parent_renamed => {
        was = Family { child_name: "Kavin", parent: list.parent.details }
        became = Family { ..was, parent: ParentDetails { ..was.parent, name: "Rani" } }
        _ = office.send(Server.families.correct(item.child_id, Edit.of(was, became)))
      }
    }

    if upset is :answered_afresh { item.agree(ann) }
    if upset is :moved_back { move(office, [copy item], :listed(selvi)) }
    form = item.form(ann)
    expect confirm(bo, list) fails e and e.code == "changed_elsewhere"
    expect item.form(ann) == form
  })
}

test "a list of nos is refused once someone else answers, or a yes has followed one" {
  play(() => {
    Estate { office, ann, bo, photos, walks, .. } = open_estate()
    for item in [copy photos, copy walks] { item.say_no(ann) }
    list = list_for(bo, photos)
    if each(false, true) { move(office, [copy photos], :unlisted(rani)) } else { walks.agree(ann) }
    expect confirm(bo, list) fails e and e.code == "changed_elsewhere"
    expect witnesses(photos.form(ann)).is_empty()
  })
}

test "a list is still taken after what leaves its answers as they were" {
  play(() => {
    Estate { office, ann, bo, photos, walks, malas_photos, .. } = open_estate()
    photos.agree(ann)
    walks.say_no(ann)
    list = list_for(bo, photos)
    walks.say_no(office)
    walks.reply(ann, right)
    malas_photos.agree(ann)
    office.send(Server.sections.move(walks.section_id, photos.section_id))
    office.send(Server.sections.set_retired(photos.section_id, true))
    office.send(Server.families.set_left(photos.child_id, true))
    expect lines(list_for(bo, photos)) == ["Walks no", "Photos yes"]
    confirm(bo, list)
    expect witnesses(photos.form(ann)) == ["Walks no Bo", "Photos yes Bo"]
    expect witnesses(malas_photos.form(ann)).is_empty()
  })
}

test "a witness's list leaves out what they read or recorded, and they can't use another's" {
  play(() => {
    estate = open_estate()
    Estate { office, ann, bo, photos, walks, .. } = copy estate
    photos.agree(ann)
    if each(false, true) { walks.reply(bo, right) } else { walks.say_no(bo) }
    walks.say_no(ann)
    add_medicine(estate).agree(ann)
    expect lines(list_for(office, photos)) == ["Photos yes", "Walks no", "Medicine yes"]
    expect list_for(ann, photos).answers.is_empty()
    for staff in [copy ann, copy bo] {
      expect confirm(staff, list_for(office, photos)) fails e and e.code == "changed_elsewhere"
    }

    expect witnesses(photos.form(ann)).is_empty()
    confirm(bo, list_for(bo, photos))
    expect witnesses(photos.form(ann)) == ["Photos yes Bo", "Medicine yes Bo"]
  })
}

test "a list that was made up confirms nothing" {
  play(() => {
    Estate { ann, bo, photos, walks, malas_photos, .. } = open_estate()
    for item in [copy photos, walks, copy malas_photos] { item.agree(ann) }
    list = list_for(bo, photos)
    [first, second] = list.answers else never
    sisters = list_for(bo, malas_photos).answers[0]
    as_no = witnessing.ListedAnswer { ..second, choice: :no }
    odd = each(sisters, as_no, first)
    expect confirm(bo, AnswerList { ..list, answers: [first, odd] }) fails _
    expect witnesses(photos.form(ann)).is_empty() and witnesses(malas_photos.form(ann)).is_empty()
  })
}

test "when two witnesses and a no race, a list is confirmed whole or not at all" (_seed: sim.Seed) {
  set_time_limit(5m)
  play(() => {
    Estate { office, ann, bo, selvi, photos, walks, .. } = open_estate()
    for item in [copy photos, copy walks] { item.agree(ann) }
    confirming = Server.witnessing.confirm_list(Seen.of(list_for(bo, photos)))
    refusing = Server.consent.record_no(walks.child_id, walks.section_id, selvi)
    statuses = simulate(only: [], () => tasks.map_index(3, i => match i {
      0 => bo.post_call(confirming).status()
      1 => office.post_call(confirming).status()
      else => ann.post_call(refusing).status()
    }))

    outcome = (statuses, witnesses(photos.form(ann)).join(", "))
    expect outcome is ([200, 400, 200], "Photos yes Bo, Walks yes Bo")
      | ([400, 200, 200], "Photos yes Devi, Walks yes Devi")
      | ([400, 400, 200], "")
    expect walks.progress(ann).stage == :waiting(:no)
  })
}
