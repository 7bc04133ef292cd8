// Letting another adult take over a child's form.
import calls { Seen }
import server/backend { Tx, User }
import server/private_rows { Private }
import ./access
import ./families { ListedParent, ParentDetails }
import ./reading { Ending, Reading, Stamp }
import ./register
import ./roles { Supervisor }
import ./sections { Heading }
import ./state { Adult, Child, State, Takeover }

pub data PermittedSection { key section_id: Text, heading: Heading, is_retired: Bool }

// `permissions` are those that the child would lose by moving.
pub data Sibling { key id: Text, name: Text, has_left: Bool, permissions: List<PermittedSection> }

pub data Household { parent: ListedParent, children: List<Sibling> }

// Gives this child's present parent, and all the children that they answer for.
export query household(supervisor: Supervisor, db: State, child_id: Text) -> Household {
  user = User.of_staff(supervisor)
  household_of(db, user, access.child(db, user, child_id).parent_id)
}

fn household_of(db: State, user: User, parent_id: Text) -> Household {
  claim if succeeds {
    result.parent.id == parent_id and every it in result.children {
      db.saved_child(it.id)?.parent_id == parent_id
        and if db.is_valid() { lists_permissions(it.permissions, db, it.id) }
    }
  }

  children = access.children(db, user)
    .filter(((_, child)) => child.parent_id == parent_id)
    .map(((id, child)) => Sibling {
      id,
      name: child.name,
      has_left: child.has_left,
      permissions: permissions_of(db, user, id),
    })

  Household { parent: families.listed(db, user, parent_id), children }
}

fn permissions_of(db: State, user: User, child_id: Text) -> List<PermittedSection> {
  claim if db.is_valid() { lists_permissions(result, db, child_id) }

  var found = List<PermittedSection>()
  for (section_id, section) in db.sections_in_order() {
    if register.standing_for(db, user, child_id, section_id).stage != :witnessed(:yes) { continue }
    heading = sections.heading_of(db, section)
    found.push(PermittedSection { section_id, heading, is_retired: section.is_retired })
  }

  found
}

spec fn lists_permissions(listed: [PermittedSection], db: State, child_id: Text) -> Bool {
  (every it in listed { db.has_permission(child_id, it.section_id) }) and every section_id: Text {
    if db.sections.row(section_id) is not none and db.has_permission(child_id, section_id) {
      any it in listed { it.section_id == section_id }
    }
  }
}

pub type Successor = listed(Text) | unlisted(ParentDetails)

// `moving` has just the children who are to move, as the supervisor saw them.
export mutation change_parent(
  supervisor: Supervisor,
  edit db: State,
  edit tx: Tx,
  moving: Seen<Household>,
  successor: Successor,
) {
  // Just the children who were chosen get another parent, and it's the one that was chosen.
  claim if succeeds {
    every id: Text {
      if is_chosen(moving.value, id) {
        db.saved_child(id) is some(moved)
          and moved.parent_id != moving.value.parent.id
          and if successor is :listed(chosen_id) { moved.parent_id == chosen_id }
      } else {
        db.saved_child(id) == (old db).saved_child(id)
      }
    }
  }

  // Those children lose every permission. Nobody gains one, and no no ends or comes back.
  claim if succeeds {
    every id: Text {
      every section_id: Text {
        db.has_refusal(id, section_id) == (old db).has_refusal(id, section_id)
          and db.has_permission(id, section_id)
            == ((old db).has_permission(id, section_id) and not is_chosen(moving.value, id))
      }
    }
  }

  claim if succeeds and (old db).is_valid() { db.is_valid() }

  // The supervisor was shown each permission that's lost.
  claim if succeeds and (old db).is_valid() {
    every child in moving.value.children { lists_permissions(child.permissions, old db, child.id) }
  }

  // The attempts that the rates count stay just as they were.
  claim if succeeds {
    every id: Text { db.first_attempt(id) == (old db).first_attempt(id) }
  }

  user = User.of_staff(supervisor)
  child_ids = moving.value.children.map(it => it.id)
  if child_ids.is_empty() { fail calls.not_found("There's no such child.") }

  var present = household_of(db, user, moving.value.parent.id)
  present.children.retain(it => child_ids.has(it.id))
  moving.check_unchanged(present)

  parent_id = match successor {
    :listed(id) => copy id
    :unlisted(details) => families.add_parent(edit db, edit tx, user, details)
  }

  if parent_id == present.parent.id {
    fail calls.invalid("That parent already answers for this child.")
  }

  takeover = Takeover {
    was: adult(db, user, present.parent.id),
    became: adult(db, user, parent_id),
    made: Stamp { staff_id: tx.user_id, at: tx.now },
    order: tx.new_id(),
  }

  move_children(edit db, user, child_ids, takeover)
  prove every id: Text {
    if (old db).saved_child(id) is some(earlier) {
      db.saved_child(id) is some(later)
        and (child_ids.has(id) or later == earlier)
        and every it: Text { not earlier.has_had(it) or later.has_had(it) }
    }
  }

  end_readings(edit db, user, child_ids, Ending { cause: :change_of_parent, made: takeover.made })
}

spec fn is_chosen(moving: Household, child_id: Text) -> Bool {
  any child in moving.children { child.id == child_id }
}

fn adult(db: State, user: User, id: Text) -> Adult {
  parent = access.parent(db, user, id)
  Adult { id, name: parent.name, home: parent.home }
}

// If one of them is refused, the store saves none of the change.
fn move_children(edit db: State, user: User, child_ids: [Text], takeover: Takeover) {
  claim identical(db, State { ..old db, children: db.children })
  claim if succeeds {
    every id: Text { has_moved_if(child_ids.has(id), old db, db, id, takeover) }
  }

  children = access.children(db, user)
  for at, (id, child) in children {
    invariant identical(db, State { ..old db, children: db.children })
    invariant every other: Text {
      is_done = any i in 0..at { children[i].0 == other }
      has_moved_if(is_done and child_ids.has(other), old db, db, other, takeover)
    }

    if not child_ids.has(id) { continue }
    moved = Child {
      ..child,
      parent_id: takeover.became.id,
      takeovers: child.takeovers + [takeover],
    }

    db.children.put(id, families.child_row(db, user, id, moved))
  }
}

spec fn has_moved_if(
  is_moved: Bool,
  before: State,
  after: State,
  id: Text,
  takeover: Takeover,
) -> Bool {
  if is_moved and before.saved_child(id) is some(earlier) {
    after.saved_child(id) is some(later)
      and later.takeovers == earlier.takeovers + [takeover]
      and later == Child { ..earlier, parent_id: takeover.became.id, takeovers: later.takeovers }
  } else {
    identical(after.children.row(id), before.children.row(id))
  }
}

fn end_readings(edit db: State, user: User, child_ids: [Text], ended: Ending) {
  claim identical(db, State { ..old db, readings: db.readings })
  claim every id: Text {
    has_ended_if(
      (old db).saved(id) is some(found) and child_ids.has(found.child_id),
      old db,
      db,
      id,
      ended,
    )
  }

  rows = db.readings.all().to_list()
  for at, (id, stored) in rows {
    invariant identical(db, State { ..old db, readings: db.readings })
    invariant every other: Text {
      is_done = any i in 0..at { rows[i].0 == other }
      has_ended_if(
        is_done and (old db).saved(other) is some(found) and child_ids.has(found.child_id),
        old db,
        db,
        other,
        ended,
      )
    }

    reading = access.open(user, stored)
    if child_ids.has(reading.child_id) and not reading.is_over() {
      db.readings.put(id, Private(stored.owner, Reading { ..reading, ended }))
    }
  }
}

spec fn has_ended_if(is_moved: Bool, before: State, after: State, id: Text, ended: Ending) -> Bool {
  if is_moved and before.saved(id) is some(earlier) and not earlier.is_over() {
    after.saved(id) == Reading { ..earlier, ended } and after.giver(id) == before.giver(id)
  } else {
    identical(after.readings.row(id), before.readings.row(id))
  }
}
