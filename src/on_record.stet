// What the saved readings say, in the words of the rules. Only claims use these. They look at every
// row, and share no index or search with the code that they judge.
part of state

pub spec fn State.saved(self, id: Text) -> Reading? {
  stored = try @readings.row(id)
  stored.read(private_rows.read_as(stored.owner))
}

// The id of the parent whose reading it is.
pub spec fn State.giver(self, id: Text) -> Text? { @readings.row(id)?.owner }

pub spec fn State.saved_child(self, id: Text) -> Child? {
  stored = try @children.row(id)
  stored.read(private_rows.read_as(stored.owner))
}

pub spec fn State.saved_correction(self, parent_id: Text, number: Int) -> Correction? {
  stored = try @corrections.row((parent_id, number))
  stored.read(private_rows.read_as(stored.owner))
}

// This is none if the reading is for another child or another section.
pub spec fn State.saved_for(self, id: Text, child_id: Str, section_id: Str) -> Reading? {
  found = try @saved(id)
  if found.child_id == child_id and found.section_id == section_id { found } else { none }
}

pub spec fn State.is_latest(self, id: Text, child_id: Str, section_id: Str) -> Bool {
  @saved_for(id, child_id, section_id) is not none and every other: Text {
    other <= id or @saved_for(other, child_id, section_id) is none
  }
}

// A reading grants it, and no parent has said no since.
pub spec fn State.has_permission(self, child_id: Str, section_id: Str) -> Bool {
  any id: Text {
    @saved_for(id, child_id, section_id) is some(agreed)
      and agreed.grants()
      and every later_id: Text {
        later_id <= id or @saved_for(later_id, child_id, section_id)?.no is none
      }
  }
}

pub proof fn a_permission_is_the_present_parents(db: State, id: Text) {
  claim if db.is_valid() and db.saved(id) is some(agreed) and agreed.grants() {
    db.saved_child(agreed.child_id) is some(child) and db.giver(id) == child.parent_id
  }
}

// A parent has said no, and no later reading has had a witnessed yes, even one that has ended.
pub spec fn State.has_refusal(self, child_id: Str, section_id: Str) -> Bool {
  any id: Text {
    @saved_for(id, child_id, section_id)?.no is not none and every later_id: Text {
      if later_id > id and @saved_for(later_id, child_id, section_id) is some(later) {
        not later.once_granted()
      }
    }
  }
}

// A saved no is never erased. So from then on the child has a no or a permission, unless a later
// permission has been ended.
pub proof fn only_a_permission_ends_a_no(db: State, id: Text) {
  claim if db.is_valid() and db.saved(id) is some(refused) and refused.no is not none {
    db.has_refusal(refused.child_id, refused.section_id)
      or db.has_permission(refused.child_id, refused.section_id)
      or any later_id: Text {
        later_id > id
          and db.saved_for(later_id, refused.child_id, refused.section_id) is some(later)
          and later.once_granted()
          and later.ended is not none
      }
  }

  // Start from the last no, or the last yes that was ever witnessed.
  refused = db.saved(id) else return
  rows = db.readings.entries()
  if rows.find_last_where(
    ((other, _)) => db.saved_for(other, refused.child_id, refused.section_id) is some(it)
      and (it.no is not none or it.once_granted())
  ) is some(at) {
    prove every later: Text {
      if later > rows[at].0 and db.readings.row(later) is not none {
        any i in at + 1..rows.size { rows[i].0 == later }
      }
    }
  }
}

pub spec fn State.has_waiting_yes(self, child_id: Str, section_id: Str) -> Bool {
  any id: Text {
    @saved_for(id, child_id, section_id)?.stage() == :waiting(:yes)
  }
}

pub spec fn State.bears_out(self, shown: Standing, child_id: Str, section_id: Str) -> Bool {
  is_refused = @has_refusal(child_id, section_id)
  (shown.stage == :witnessed(:yes)) == @has_permission(child_id, section_id)
    and (shown.stage is :waiting(:no) | :witnessed(:no)) == is_refused
    and shown.is_yes_waiting == (is_refused and @has_waiting_yes(child_id, section_id))
}

// The parent and the section that this reading asked a question of, if it has asked one.
pub spec fn State.asked_at(self, id: Text) -> (Text, Text)? {
  found = try @saved(id)
  if found.attempts.size == 0 { return none }
  (try @giver(id), found.section_id)
}

// This reading's first attempt, unless the parent had been asked at an earlier reading of the
// section, for any of their children.
pub spec fn State.first_attempt(self, id: Text) -> Attempt? {
  asked = try @asked_at(id)
  if any earlier: Text { earlier < id and @asked_at(earlier) == asked } { return none }
  (try @saved(id)).attempts.first()
}

pub spec fn State.first_attempts(self) -> [Attempt] {
  @readings.entries().filter_map(((id, _)) => @first_attempt(id))
}

pub proof fn no_parent_counts_twice(db: State, id: Text, other_id: Text) {
  claim if db.first_attempt(id) is not none and db.first_attempt(other_id) is not none {
    id == other_id or db.asked_at(id) != db.asked_at(other_id)
  }
}

pub proof fn every_parent_counts(db: State, id: Text) {
  claim if db.asked_at(id) is some(asked) {
    any first_id: Text {
      db.asked_at(first_id) == asked and db.first_attempt(first_id) is not none
    }
  }

  rows = db.readings.entries()
  if rows.find_where(((other, _)) => db.asked_at(other) == db.asked_at(id)) is some(at) {
    prove every earlier: Text {
      if earlier < rows[at].0 and db.readings.row(earlier) is not none {
        any i in 0..at { rows[i].0 == earlier }
      }
    }
  }
}

// An attempt that counts isn't displaced by any that's recorded later. So it's the first in time.
pub spec fn State.keeps_first_attempts(self, before: State) -> Bool {
  every id: Text {
    before.first_attempt(id) is none or @first_attempt(id) == before.first_attempt(id)
  }
}

// Of a child's readings of a section, only the latest can be open, or hold a yes that counts.
pub spec fn State.only_latest_is_live(self) -> Bool {
  every id: Text {
    every later_id: Text {
      if id < later_id
          and @saved(id) is some(earlier)
          and @saved_for(later_id, earlier.child_id, earlier.section_id) is not none {
        earlier.no is not none or earlier.set_aside is not none or earlier.ended is not none
      }
    }
  }
}

// Only the present parent's reading can be open, or hold a yes that counts. Any other was given by
// someone who once answered for the child.
pub spec fn State.readings_are_under_parents(self) -> Bool {
  every id: Text {
    if @readings.row(id) is some(stored) and @saved(id) is some(found) {
      @saved_child(found.child_id) is some(child)
        and child.has_had(stored.owner)
        and (found.is_over() or child.parent_id == stored.owner)
    }
  }
}

// A change of parent leaves none of the child's readings live, and none that's over comes back to
// life. So a yes that counts was given since the present parent last took over.
pub spec fn State.moves_end_every_yes(self, before: State) -> Bool {
  every id: Text {
    if @saved(id) is some(found) and not found.is_over() {
      before.saved(id)?.is_over() != true
        and @saved_child(found.child_id)?.takeovers == before.saved_child(found.child_id)?.takeovers
    }
  }
}

// A blank reading could get its first attempt after a later reading had one.
pub spec fn State.no_reading_is_blank(self) -> Bool {
  every id: Text {
    if @saved(id) is some(found) { found.attempts.size > 0 or found.no is not none }
  }
}

// `State.invariants` proves this of every State that the server can have.
pub spec fn State.is_valid(self) -> Bool {
  @only_latest_is_live() and @readings_are_under_parents() and @no_reading_is_blank()
}

pub proof fn new_state_is_valid() { claim State {}.is_valid() }
