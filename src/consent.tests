// These call the server directly, as anyone with an account could.
import sim
import tasks
import server/scenarios { anonymous, kill, start, wait }
import ./account { signed_in, signed_in_as_witness, supervisor }
import ./creche {
  Creche, Item, new_child, new_section, new_sibling, open_creche, restart, rewrite_tamil, right,
  wrong,
}
import ./families
import ./main { play }
import ./register
import ./sections

with scenarios

test "a yes is refused until the question is answered correctly" {
  play(() => {
    Creche { ann, photos, .. } = open_creche()
    for reply in [wrong, :unsure, :other("The parent")] {
      photos.reply(ann, reply)
      expect photos.say_yes(ann) fails e and e.message.contains("answered correctly")
    }

    expect photos.reply(ann, :listed("The child")) fails e and e.message.contains("isn't one of")
    photos.agree(ann)
    expect photos.progress(ann).stage == :waiting(:yes)
    expect photos.reply(ann, wrong) fails e and e.message.contains("already been recorded")
  })
}

test "a correct reply counts only for its own section and child" {
  play(() => {
    Creche { office, ann, photos, .. } = open_creche()
    walks = Item { ..photos, section_id: new_section(office, "Walks") }
    sister = Item { ..photos, child_id: new_sibling(ann, "Nila", "Selvi") }
    for other in [walks, sister] {
      other.reply(ann, wrong)
      photos.reply(ann, right)
      expect other.say_yes(ann) fails e and e.message.contains("answered correctly")
    }
  })
}

test "a no is accepted at every stage" {
  play(() => {
    Creche { ann, bo, photos, .. } = open_creche()
    steps = each(0..=5)
    if steps >= 1 { photos.reply(ann, wrong) }
    if steps >= 2 { photos.set_aside(ann) }
    if steps >= 3 { photos.reply(ann, right) }
    if steps >= 4 { photos.say_yes(ann) }
    if steps >= 5 { photos.witness(bo, :yes) }
    photos.say_no(ann)
    photos.say_no(bo)
    expect photos.progress(ann).stage == :waiting(:no)
    expect photos.set_aside(ann) fails e and e.message.contains("answer stands")
    expect photos.say_yes(ann) fails e and e.message.contains("has said no")
    expect photos.witness(bo, :yes) fails e and e.message.contains("has changed")
  })
}

test "nothing is taken from someone who has never answered for the child" {
  play(() => {
    Creche { ann, photos, .. } = open_creche()
    neighbour = Item { ..photos, child_id: new_child(ann, "Nimal", "Kumari") }.parent_id(ann)
    wording_id = photos.sitting(ann).tamil.wording_id
    replying = Server.consent.record_reply(photos.child_id, wording_id, right, neighbour)
    expect ann.send(replying) fails e and e.message.contains("Someone else now answers")
    expect photos.say_no_as(ann, neighbour) fails e and e.kind is :not_found
    expect photos.sitting(ann).progress is none
  })
}

test "once a section is retired or a child has left, only a no is taken" {
  play(() => {
    Creche { office, ann, photos, .. } = open_creche()
    photos.reply(ann, right)
    if each(true, false) {
      office.send(Server.sections.set_retired(photos.section_id, true))
    } else {
      office.send(Server.families.set_left(photos.child_id, true))
    }

    expect photos.reply(ann, right) fails e and e.kind is :invalid
    expect photos.say_yes(ann) fails e and e.kind is :invalid
    photos.say_no(ann)
  })
}

test "a supervisor can't witness their own reading either, and nor can a visitor" {
  play(() => {
    Creche { office, ann, photos, .. } = open_creche()
    photos.agree(office)
    expect photos.witness(office, :yes) fails e and e.message.contains("someone else has to")
    witnessing = Server.consent.witness(photos.progress(ann).reading_id, :yes)
    expect anonymous().send(witnessing) fails e and e.kind is :signed_out
    ann.send(witnessing)
    expect photos.set_aside(ann) fails e and e.message.contains("answer stands")
  })
}

test "a sign-in for witnessing confirms and disputes, and records no reply or answer" {
  play(() => {
    Creche { office, ann, bo, photos } = open_creche()
    walks = Item { ..photos, section_id: new_section(office, "Walks") }
    photos.reply(ann, right)
    walks.agree(ann)
    witness = signed_in_as_witness("Bo")
    if each(false, true) { restart() }

    (id, wording_id) = (photos.progress(ann).reading_id, photos.sitting(ann).tamil.wording_id)
    expect witness.send(Server.consent.record_reply(photos.child_id, wording_id, right)) fails e
      and e.kind is :forbidden
    expect witness.send(Server.consent.record_yes(id)) fails e and e.kind is :forbidden
    expect photos.say_no_as(witness, photos.parent_id(ann)) fails e and e.kind is :forbidden
    expect witness.send(Server.consent.dispute(id)) fails e and e.code == "changed_elsewhere"

    photos.say_yes(ann)
    witness.send(Server.consent.witness(id, :yes))
    witness.send(Server.consent.dispute(walks.progress(ann).reading_id))
    expect photos.progress(ann).stage == :witnessed(:yes) and walks.progress(ann).stage == :unread
    walks.say_no(bo)  // on his own device
  })
}

test "after a rewrite, a yes needs a correct reply to the new question" {
  play(() => {
    Creche { office, ann, photos, .. } = open_creche()
    late = Server.consent.record_reply(photos.child_id, photos.sitting(ann).tamil.wording_id, right)
    photos.reply(ann, right)
    rewrite_tamil(office, photos.section_id, "Photos")
    expect photos.say_yes(ann) fails e and e.message.contains("rewritten")
    expect ann.send(late) fails e and e.message.contains("rewritten")
    photos.agree(ann)
  })
}

test "a yes after a no takes a new reading, and the no then needs no witness" {
  play(() => {
    Creche { ann, bo, photos, .. } = open_creche()
    photos.reply(ann, right)
    photos.say_no(ann)
    first = photos.progress(ann).reading_id
    photos.reply(ann, wrong)
    expect photos.say_yes(ann) fails e and e.message.contains("answered correctly")
    photos.agree(ann)
    expect bo.send(Server.consent.witness(first, :no)) fails e and e.message.contains("has changed")
  })
}

fn first_stage(staff: scenarios.TestClient) -> Stage {
  staff.send(Server.register.everyone()).children[0].standings[0].stage
}

test "a yes can be witnessed a year later, and outlasts a rewrite, an absence and another year" {
  play(() => {
    Creche { ann, photos, .. } = open_creche()
    photos.agree(ann)
    wait(9000h)
    photos.witness(signed_in("Bo"), :yes)
    office = supervisor()
    rewrite_tamil(office, photos.section_id, "Photos")
    for is_away in [true, false] {
      office.send(Server.families.set_left(photos.child_id, is_away))
      office.send(Server.sections.set_retired(photos.section_id, is_away))
    }

    wait(9000h)
    expect first_stage(signed_in("Ann")) == :witnessed(:yes)
  })
}

test "a no counts though nobody can witness it, and its readers may witness a later reading" {
  play(() => {
    Creche { office, ann, bo, photos } = open_creche()
    for reader in [office, ann, bo] { photos.reply(reader, wrong) }
    photos.say_no(ann)
    for reader in [office, ann, bo] {
      expect photos.witness(reader, :no) fails e and e.kind is :forbidden
    }

    expect first_stage(ann) == :waiting(:no)
    photos.give_permission(ann, bo)
    expect first_stage(ann) == :witnessed(:yes)
  })
}

test "a screen that's behind can't set aside a yes that it hasn't shown" {
  play(() => {
    Creche { ann, bo, photos, .. } = open_creche()
    photos.agree(ann)
    late = Server.consent.set_aside(photos.progress(bo).reading_id, Seen.of(Stage.understood))
    expect bo.send(late) fails e and e.code == "changed_elsewhere"
  })
}

// A scene is long, so `simulate` tries few orders of it. Each seed gets orders of its own.
test "when a yes, its witness and a no all come at once, the no stands" (_seed: sim.Seed) {
  play(() => {
    Creche { office, ann, bo, photos } = open_creche()
    photos.reply(ann, right)
    id = photos.progress(ann).reading_id
    simulate(only: [], () => {
      replies = tasks.map_index(3, i => match i {
        0 => ann.post_call(Server.consent.record_yes(id))
        1 => bo.post_call(Server.consent.witness(id, :yes))
        else => office.post_call(Server.consent.record_no(photos.child_id, photos.section_id))
      })

      expect replies[2].status() == 200
    })

    expect photos.progress(ann).stage == :waiting(:no)
  })
}

test "of two who witness at once, just one is the witness" (_seed: sim.Seed) {
  play(() => {
    Creche { office, ann, bo, photos } = open_creche()
    photos.agree(ann)
    (staff, id) = ([office, bo], photos.progress(ann).reading_id)
    simulate(only: [], () => {
      replies = tasks.map_index(2, i => staff[i].post_call(Server.consent.witness(id, :yes)))
      expect replies.count(reply => reply.status() == 200) == 1
      expect replies.count(reply => reply.contains("already been witnessed")) == 1
    })
  })
}

test "a reply is saved once through crashes, and the reading can go on weeks later" {
  play(() => {
    Creche { ann, photos, .. } = open_creche()
    replying =
      Server.consent.record_reply(photos.child_id, photos.sitting(ann).tamil.wording_id, right)
    same_call = ann.with_header("idempotency-key", "first-reply")
    _ = simulate(() => same_call.post_call(replying))
    same_call.send(replying)
    kill()
    wait(1000h)
    start([])
    later = signed_in("Ann")
    expect photos.progress(later).attempt_count == 1
    photos.say_yes(later)
  })
}
