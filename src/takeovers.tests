import sim
import tasks
import server/scenarios { TestClient }
import ./consent
import ./creche { Estate, Item, move, open_estate, rani, right, seen_by }
import ./families { Family }
import ./main { play }
import ./reading { Stage }
import ./witnessing

with scenarios

fn stages(staff: TestClient, item: Item) -> List<Stage> {
  item.form(staff).entries.map(it => it.standing.stage)
}

test "a move ends a child's yeses for good, keeps their nos, and leaves their sister alone" {
  play(() => {
    Estate { office, ann, bo, selvi, photos, walks, malas_photos } = open_estate()
    for item in [copy photos, copy malas_photos] { item.give_permission(ann, bo) }
    walks.say_no(ann)
    sisters_form = malas_photos.form(ann)
    move(office, [copy photos], :unlisted(rani))
    if each(false, true) { move(office, [copy photos], :listed(selvi)) }
    expect stages(ann, photos) == [:unread, :waiting(:no)]
    expect malas_photos.form(ann) == sisters_form

    walks.witness(bo, :no)
    photos.give_permission(ann, bo)
    expect stages(ann, photos) == [:witnessed(:yes), :witnessed(:no)]
  })
}

test "a no that a yes had ended doesn't come back, and one that stood is offered again" {
  play(() => {
    Estate { office, ann, bo, selvi, photos, walks, .. } = open_estate()
    photos.say_no(ann)
    photos.give_permission(ann, bo)
    walks.say_no(ann)
    walks.agree(ann)
    move(office, [copy photos], :unlisted(rani))
    move(office, [copy photos], :listed(selvi))
    if each(false, true) { photos.set_aside(ann) }

    form = photos.form(ann)
    expect form.entries.map(it => (it.standing.stage, it.standing.is_yes_waiting))
      == [(:unread, false), (:waiting(:no), false)]
    offered = bo.send(Server.witnessing.waiting()).flat_map(it => it.answers)
    expect offered.map(it => (it.heading.name, it.choice)) == [("Walks", :no)]
  })
}

test "a move that's refused changes nothing" {
  play(() => {
    Estate { office, ann, bo, selvi, photos, malas_photos, .. } = open_estate()
    namesake = ann.send(Server.families.enrol(Family { child_name: "Mala", parent: rani }))
    listed: Successor = :listed(Item { ..photos, child_id: namesake }.parent_id(ann))
    (kavin, both) = ([copy photos], [copy photos, malas_photos])
    for item in both { item.give_permission(ann, bo) }
    forms = both.map(it => it.form(ann))

    expect move(office, both, listed) fails e and e.message.contains("already has a child")
    expect move(office, kavin, :listed(selvi)) fails e and e.message.contains("already answers")
    again = ParentDetails { ..rani, name: " rani ", home: "line 7" }
    expect move(office, kavin, :unlisted(again)) fails e and e.message.contains("already listed")
    expect move(office, kavin, :listed("nobody")) fails e and e.kind is :not_found
    expect ann.send(Server.takeovers.change_parent(seen_by(office, kavin), listed)) fails e
      and e.kind is :forbidden
    expect both.map(it => it.form(ann)) == forms

    move(office, kavin, listed)
    expect ann.send(Server.register.everyone()).children.map(it => it.parent.name)
      == ["Rani", "Selvi", "Rani"]
  })
}

type Mismatch = new_permission | moved_already | listed_twice | nobody

test "a move is refused unless it's of children as the supervisor saw them" {
  play(() => {
    Estate { office, ann, bo, selvi, photos, malas_photos, .. } = open_estate()
    var shown = seen_by(office, [copy photos, copy malas_photos]).value
    match each(Mismatch.all) {
      :new_permission => malas_photos.give_permission(ann, bo)
      :moved_already =>
        move(office, [malas_photos], :unlisted(ParentDetails { ..rani, name: "Raju" }))
      :listed_twice => shown.children.push(copy shown.children[0])
      :nobody => shown.children.clear()
    }

    expect office.send(Server.takeovers.change_parent(Seen.of(shown), :unlisted(rani))) fails e
      and e.code == if shown.children.is_empty() { none } else { "changed_elsewhere" }
    expect photos.parent_id(ann) == selvi
    expect not ann.send(Server.families.parents()).any(it => it.details == rani)
  })
}

test "a screen that shows the earlier parent records only a no, even if it names nobody" {
  play(() => {
    Estate { office, ann, selvi, photos, .. } = open_estate()
    photos.reply(ann, right)
    (wording_id, id) = (photos.sitting(ann).tamil.wording_id, photos.progress(ann).reading_id)
    move(office, [copy photos], :unlisted(rani))
    form = photos.form(ann)

    shown: Text? = each(some(copy selvi), none)
    expect ann.send(Server.consent.record_yes(id)) fails e and e.message.contains("has ended")
    expect ann.send(Server.consent.record_reply(photos.child_id, wording_id, right, shown)) fails e
      and e.message.contains("Someone else now answers")
    expect photos.form(ann) == form

    // Selvi's no joins her own reading, and Rani's begins another.
    ann.send(Server.consent.record_no(photos.child_id, photos.section_id, shown))
    expect photos.progress(ann).reading_id == id and photos.progress(ann).stage == :waiting(:no)
    photos.say_no(ann)
    expect photos.progress(ann).reading_id != id
  })
}

test "both children move once, through crashes and lost replies" {
  play(() => {
    Estate { office, ann, bo, photos, malas_photos, .. } = open_estate()
    both = [photos, malas_photos]
    for item in both { item.give_permission(ann, bo) }
    moving = Server.takeovers.change_parent(seen_by(office, both), :unlisted(rani))
    same_call = office.with_header("idempotency-key", "move")
    _ = simulate(() => same_call.post_call(moving))
    [kavin, mala] = ann.send(Server.register.everyone()).children else never
    expect kavin.parent == mala.parent and kavin.standings == mala.standings
    expect (kavin.parent == rani) == (kavin.standings[0].stage == :unread)

    same_call.send(moving)
    expect ann.send(Server.register.everyone()).children.all(it => it.parent == rani)
  })
}

test "of two moves of a child at once, just one is made" (_seed: sim.Seed) {
  play(() => {
    Estate { office, ann, photos, .. } = open_estate()
    (seen, adults) = (seen_by(office, [photos]), [rani, ParentDetails { ..rani, name: "Raju" }])
    replies = simulate(only: [], () => tasks.map_index(2, i => {
      office.post_call(Server.takeovers.change_parent(seen, :unlisted(adults[i])))
    }))

    expect replies.count(reply => reply.status() == 200) == 1
    expect ann.send(Server.families.parents()).size == 2
  })
}
