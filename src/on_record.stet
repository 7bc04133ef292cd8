// What the saved readings say, in the words of the rules. Only claims use these. They look at every
// row, and share no index or search with the code that they judge.
part of state

pub spec fn State.saved(self, id: Text) -> Reading? {
  stored = try @readings.row(id)
  stored.read(private_rows.read_as(stored.owner))
}

// This is none if the reading is for another child or another section.
pub spec fn State.saved_for(self, id: Text, child_id: Str, section_id: Str) -> Reading? {
  found = try @saved(id)
  if found.child_id == child_id and found.section_id == section_id { found } else { none }
}

pub spec fn State.is_latest(self, id: Text, child_id: Str, section_id: Str) -> Bool {
  @saved_for(id, child_id, section_id) is not none and every other: Text {
    other <= id or @saved_for(other, child_id, section_id) is none
  }
}

// Of a child's readings of a section, only the latest can be open, or hold a yes that counts.
pub spec fn State.only_latest_is_live(self) -> Bool {
  every id: Text {
    every later_id: Text {
      if id < later_id
          and @saved(id) is some(earlier)
          and @saved_for(later_id, earlier.child_id, earlier.section_id) is not none {
        earlier.no is not none or earlier.set_aside is not none
      }
    }
  }
}

pub spec fn State.parent_of(self, child_id: Text) -> Text? {
  stored = try @children.row(child_id)
  stored.read(private_rows.read_as(stored.owner))?.parent_id
}

pub spec fn State.readings_are_under_parents(self) -> Bool {
  every id: Text {
    if @readings.row(id) is some(stored) and @saved(id) is some(found) {
      @parent_of(found.child_id) == stored.owner
    }
  }
}

// A blank reading could get its first attempt after a later reading had one.
pub spec fn State.no_reading_is_blank(self) -> Bool {
  every id: Text {
    if @saved(id) is some(found) { found.attempts.size > 0 or found.no is not none }
  }
}

// `State.invariants` proves this of every State that the server can have.
pub spec fn State.is_valid(self) -> Bool {
  @only_latest_is_live() and @readings_are_under_parents() and @no_reading_is_blank()
}

pub proof fn new_state_is_valid() { claim State {}.is_valid() }
