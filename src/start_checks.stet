// How a start tests the rows that another release saved. Each of these reads every reading.
part of state

fn earlier_readings_are_over(db: State) -> Bool {
  claim result == db.only_latest_is_live()

  db.readings.all().to_list().all(((id, stored)) => {
    found = inside(stored)
    found.is_over() or is_last(db, id, found.child_id, found.section_id)
  })
}

fn is_last(db: State, id: Text, child_id: Str, section_id: Str) -> Bool {
  claim result == every other: Text {
    other <= id or db.saved_for(other, child_id, section_id) is none
  }

  db.readings_for(child_id, section_id).all(((other, _)) => other <= id)
}

fn owners_are_parents(db: State) -> Bool {
  claim if result { db.readings_are_under_parents() }

  db.readings.all().to_list().all(((_, stored)) => {
    found = inside(stored)
    child = inside(db.children.get(found.child_id) else return false)
    if found.is_over() { child.has_had(stored.owner) } else { child.parent_id == stored.owner }
  })
}

fn readings_have_begun(db: State) -> Bool {
  claim if result { db.no_reading_is_blank() }

  db.readings.all().to_list().all(((_, stored)) => {
    found = inside(stored)
    not found.attempts.is_empty() or found.no is not none
  })
}
