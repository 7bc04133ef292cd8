// Recording what a parent says. reading.stet decides what's allowed, and this finds and saves rows.
import calls { Seen }
import server/backend { Tx, User }
import server/private_rows { Private }
import ./access
import ./consent_form { Wording }
import ./reading {
  Answer, Attempt, Choice, Ending, Reading, Reply, Stage, Stamp, answer_changed, last_answered,
}
import ./record_rules
import ./state { State }

// Here and in `record_no`, `parent_id` is the parent that the screen showed. A page that was opened
// before parents could change sends none, and only ever shows a child's first parent.
export mutation record_reply(
  user: User,
  edit db: State,
  edit tx: Tx,
  child_id: Text,
  wording_id: Text,
  reply: Reply,
  parent_id: Text? = none,
) {
  // A reply is taken only from the present parent.
  claim if succeeds {
    (old db).saved_child(child_id) is some(enrolled)
      and enrolled.parent_id == (parent_id else enrolled.first_parent_id())
  }

  // It's saved as theirs, right or wrong, on the child's latest reading of the section.
  claim if succeeds {
    may_be_read(old db, child_id, wording_id) and any saved_id: Text {
      db.saved(saved_id) is some(asked)
        and db.is_latest(saved_id, child_id, asked.section_id)
        and asked.attempts.size == ((old db).saved(saved_id)?.attempts.size else 0) + 1
        and asked.attempts.last() is some(added)
        and added.wording_id == wording_id
        and added.reply == reply
        and if (old db).is_valid() { db.giver(saved_id) == db.saved_child(child_id)?.parent_id }
    }
  }

  child = access.child(db, user, child_id)
  if (parent_id else child.first_parent_id()) != child.parent_id {
    fail calls.invalid("Someone else now answers for this child.")
  }

  wording = wording_to_read(db, user, child_id, wording_id)
  if reply is :listed(text) and not wording.script.replies().has(text) {
    fail calls.invalid("That isn't one of this question's replies.")
  }

  section_id = wording.section_id
  history = access.readings(db, user, child_id, section_id)
  var place = Place.begun_by(child.parent_id), reading = Reading { child_id, section_id }
  if history.last() is some((latest_id, latest)) {
    if latest.stage() is :waiting(:yes) | :witnessed(:yes) {
      fail calls.invalid("The parent's yes has already been recorded.")
    }

    if latest.is_open() { (place, reading) = (:saved(latest_id), copy latest) }
  }

  is_correct = reply == :listed(wording.script.right_reply)
  reading.add_attempt(Attempt { asked: stamp(tx), wording_id, reply, is_correct })
  asked_id = save(edit db, edit tx, place, reading)
  prove db.is_latest(asked_id, child_id, section_id)
  prove if (old db).is_valid() { db.giver(asked_id) == db.saved_child(child_id)?.parent_id }
}

export mutation record_yes(user: User, edit db: State, edit tx: Tx, id: Text) {
  // Whichever id is sent, a yes goes only on a child's latest reading of a section.
  claim if succeeds and (old db).only_latest_is_live() {
    db.saved(id) is some(agreed) and db.is_latest(id, agreed.child_id, agreed.section_id)
  }

  // It's taken exactly when the reading is open, and its last reply was a correct one to a wording
  // that's still in use.
  spec is_ready = (old db).saved(id) is some(asked)
    and asked.is_open()
    and asked.attempts.last() is some(last)
    and last.is_correct
    and may_be_read(old db, asked.child_id, last.wording_id)
  claim succeeds == is_ready
  claim if succeeds { db.saved(id)?.stage() == :waiting(:yes) }

  var reading = access.reading(db, user, id)
  reading.say_yes(stamp(tx))

  // The question that they got right has to be the one that the section still asks.
  correct = reading.attempts[reading.attempts.size - 1]
  _ = wording_to_read(db, user, reading.child_id, correct.wording_id)
  _ = save(edit db, edit tx, :saved(id), reading)
}

// This takes no reading's id and no `Seen`, so a screen that's out of date can't get a no refused.
// `_press_id` stops the page from taking a new no for another try at one whose reply was lost.
export mutation record_no(
  user: User,
  edit db: State,
  edit tx: Tx,
  child_id: Text,
  section_id: Text,
  parent_id: Text? = none,
  _press_id: Text = "",
) {
  spec said_by = parent_id else ((old db).saved_child(child_id)?.first_parent_id() else "")
  claim succeeds
    == ((old db).saved_child(child_id)?.has_had(said_by) == true
      and (old db).sections.has(section_id))

  // The no is saved as that parent's, on the child's latest reading of this section, after any that
  // it had. Nothing else in any reading changes, except that another parent's is ended.
  claim if succeeds {
    any saved_id: Text {
      earlier = (old db).saved(saved_id) else Reading { child_id, section_id }
      db.is_latest(saved_id, child_id, section_id)
        and db.giver(saved_id) == said_by
        and db.saved(saved_id) is some(refused)
        and adds_no(earlier, refused, stamp(old tx))
        and every other: Text {
          other == saved_id
            or db.saved(other) == (old db).saved(other)
            or ((old db).saved_for(other, child_id, section_id) is some(overtaken)
              and (old db).giver(other) != said_by
              and db.saved(other) == Reading {
                ..overtaken,
                ended: Ending { cause: :other_parents_no, made: stamp(old tx) },
              })
        }
    }
  }

  // Every no leaves a trace, and whoever records one can't go on to witness it.
  claim if succeeds {
    any saved_id: Text {
      db.is_latest(saved_id, child_id, section_id)
        and db.saved(saved_id) != (old db).saved(saved_id)
        and db.saved(saved_id)?.may_witness((old tx).user_id) == false
    }
  }

  // Whatever was on record before, the child is left with no permission.
  claim if succeeds {
    db.has_refusal(child_id, section_id) and not db.has_permission(child_id, section_id)
  }

  tx.allow_when_full()
  (child, _) = (access.child(db, user, child_id), access.section(db, section_id))
  giver_id = parent_id else child.first_parent_id()
  if not child.has_had(giver_id) { fail calls.not_found("There's no such parent.") }

  history = access.readings(db, user, child_id, section_id)
  var place = Place.begun_by(giver_id), reading = Reading { child_id, section_id }
  if history.last() is some((latest_id, latest)) {
    if db.giver_of(latest_id) == giver_id {
      (place, reading) = (:saved(latest_id), copy latest)
    } else if not latest.is_over() {
      ended = Ending { cause: :other_parents_no, made: stamp(tx) }
      _ = save(edit db, edit tx, :saved(latest_id), Reading { ..latest, ended })
    }
  }

  reading.say_no(stamp(tx))
  refused_id = save(edit db, edit tx, place, reading)
  prove db.is_latest(refused_id, child_id, section_id)
}

export mutation witness(user: User, edit db: State, edit tx: Tx, id: Text, heard: Choice) {
  claim identical(db, State { ..old db, readings: db.readings })
  claim if succeeds {
    gains_witness(old db, db, id, heard, stamp(old tx)) and every other: Text {
      other == id or identical(db.readings.row(other), (old db).readings.row(other))
    }
  }

  var reading = access.reading(db, user, id)
  history = access.readings(db, user, reading.child_id, reading.section_id)
  if last_answered(history)?.0 != id { fail answer_changed() }

  spec unwitnessed = reading
  reading.witness(heard, stamp(tx))
  prove record_rules.only_adds(unwitnessed, reading, tx.user_id)  // This steadies the rules' proof.
  _ = save(edit db, edit tx, :saved(id), reading)
}

export mutation set_aside(user: User, edit db: State, edit tx: Tx, id: Text, seen: Seen<Stage>) {
  var reading = access.reading(db, user, id)
  seen.check_unchanged(reading.stage())
  reading.put_aside(stamp(tx))
  _ = save(edit db, edit tx, :saved(id), reading)
}

// For a witness who didn't hear the yes. It sets aside no reading that's at any other stage.
export mutation dispute(user: User, edit db: State, edit tx: Tx, id: Text) {
  set_aside(user, edit db, edit tx, id, Seen.of(Stage.waiting(:yes)))
}

// That answer was waiting, and now has this witness, who had no part in it. Nothing else is new.
pub spec fn gains_witness(
  before: State,
  after: State,
  id: Text,
  heard: Choice,
  witnessed: Stamp,
) -> Bool {
  earlier = before.saved(id) else return false
  given = earlier.answer() else return false
  signed = Answer { ..given, witnessed }
  earlier.stage() == :waiting(heard)
    and earlier.may_witness(witnessed.staff_id)
    and after.giver(id) == before.giver(id)
    and after.saved(id) == match heard {
      :yes => Reading { ..earlier, yes: signed }
      :no => Reading { ..earlier, no: signed }
    }
}

spec fn adds_no(earlier: Reading, later: Reading, recorded: Stamp) -> Bool {
  if earlier.no is none {
    return later == Reading { ..earlier, no: Answer { recorded } }
  }

  later.repeated_nos == earlier.repeated_nos + [recorded]
    and later == Reading { ..earlier, repeated_nos: later.repeated_nos }
}

// The child hasn't left, and this is the current wording of a section that's on the form.
spec fn may_be_read(db: State, child_id: Text, wording_id: Text) -> Bool {
  db.saved_child(child_id)?.has_left == false
    and db.wordings.row(wording_id) is some(wording)
    and db.sections.row(wording.section_id) is some(section)
    and not section.is_retired
    and wording_id == if wording.language is :tamil { section.tamil_id } else { section.sinhala_id }
}

// Returns the wording, if it's one that may be read to this child's parent now.
fn wording_to_read(db: State, user: User, child_id: Str, wording_id: Str) -> Wording {
  if access.child(db, user, child_id).has_left {
    fail calls.invalid("This child has left the crèche.")
  }

  wording = db.wordings.get(wording_id) else fail calls.not_found("There's no such section.")
  section = access.section(db, wording.section_id)
  if section.is_retired { fail calls.invalid("This section is no longer on the form.") }
  if section.wording_id(wording.language) != wording_id {
    fail calls.invalid("This section has been rewritten. Read the new wording to the parent.")
  }

  wording
}

fn stamp(tx: Tx) -> Stamp { Stamp { staff_id: tx.user_id, at: tx.now } }

// A reading to save over, or the parent who is beginning one.
type Place = saved(id: Text) | begun_by(parent_id: Text)

// Returns the reading's id.
fn save(edit db: State, edit tx: Tx, place: Place, reading: Reading) -> Text {
  proved require if db.only_latest_is_live() { revives_nothing(db, place, reading) }
  claim if (old db).only_latest_is_live() { db.only_latest_is_live() }

  (saved_id, giver_id) = match place {
    :saved(id) => (copy id, db.giver_of(id))
    :begun_by(parent_id) => (new_reading_id(db, edit tx), copy parent_id)
  }

  db.readings.put(saved_id, Private(giver_id, reading))
  prove db.saved(saved_id) == reading
  prove every other: Text {
    other == saved_id or db.saved(other) == (old db).saved(other)
  }

  saved_id
}

// A reading that's over stays so, and a new one begins only when all the others are over.
spec fn revives_nothing(db: State, place: Place, reading: Reading) -> Bool {
  if place is :saved(saved_id) {
    db.saved_for(saved_id, reading.child_id, reading.section_id) is some(earlier)
      and (reading.is_over() or not earlier.is_over())
  } else {
    every other: Text {
      if db.saved_for(other, reading.child_id, reading.section_id) is some(earlier) {
        earlier.is_over()
      }
    }
  }
}

fn new_reading_id(db: State, edit tx: Tx) -> Text {
  // `new_id` promises this order, even if the clock is set back, but has no claim that says so.
  id = tx.new_id()
  if db.last_reading_id() is some(last) and id <= last { panic("a new id sorts last") }
  id
}
