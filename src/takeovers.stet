// Letting another adult take over a child's form.
import calls { Seen }
import server/backend { Tx, User }
import server/private_rows { Private }
import ./access
import ./families { ListedParent, ParentDetails }
import ./reading { Ending, Reading, Stamp }
import ./register
import ./roles { Supervisor }
import ./sections { Heading }
import ./state { Adult, Child, State, Takeover }

pub data Permission { key section_id: Text, heading: Heading, is_retired: Bool }

// `permissions` are those that the child would lose by moving.
pub data Sibling { key id: Text, name: Text, has_left: Bool, permissions: List<Permission> }

pub data Household { parent: ListedParent, children: List<Sibling> }

// Gives this child's present parent, and all the children that they answer for.
export query household(supervisor: Supervisor, db: State, child_id: Text) -> Household {
  user = User.of_staff(supervisor)
  household_of(db, user, access.child(db, user, child_id).parent_id)
}

fn household_of(db: State, user: User, parent_id: Text) -> Household {
  children = access.children(db, user)
    .filter(((_, child)) => child.parent_id == parent_id)
    .map(((id, child)) => Sibling {
      id,
      name: child.name,
      has_left: child.has_left,
      permissions: permissions_of(db, user, id),
    })

  Household { parent: families.listed(db, user, parent_id), children }
}

fn permissions_of(db: State, user: User, child_id: Text) -> List<Permission> {
  db.sections_in_order()
    .filter(((id, _)) => register.standing_for(db, user, child_id, id).stage == :witnessed(:yes))
    .map(((section_id, section)) => Permission {
      section_id,
      heading: sections.heading_of(db, section),
      is_retired: section.is_retired,
    })
}

pub type Successor = listed(Text) | unlisted(ParentDetails)

// `moving` has just the children who are to move, as the supervisor saw them.
export mutation change_parent(
  supervisor: Supervisor,
  edit db: State,
  edit tx: Tx,
  moving: Seen<Household>,
  successor: Successor,
) {
  user = User.of_staff(supervisor)
  child_ids = moving.value.children.map(it => it.id)
  if child_ids.is_empty() { fail calls.not_found("There's no such child.") }

  var present = household_of(db, user, moving.value.parent.id)
  present.children.retain(it => child_ids.has(it.id))
  moving.check_unchanged(present)

  parent_id = match successor {
    :listed(id) => copy id
    :unlisted(details) => families.add_parent(edit db, edit tx, user, details)
  }

  if parent_id == present.parent.id {
    fail calls.invalid("That parent already answers for this child.")
  }

  takeover = Takeover {
    was: adult(db, user, present.parent.id),
    became: adult(db, user, parent_id),
    made: Stamp { staff_id: tx.user_id, at: tx.now },
    order: tx.new_id(),
  }

  // If one of them is refused, the store saves none of this.
  for id in child_ids {
    var child = access.child(db, user, id)
    child.parent_id = parent_id
    child.takeovers.push(takeover)
    db.children.put(id, families.child_row(db, user, id, child))
    end_readings(edit db, user, id, Ending { cause: :change_of_parent, made: takeover.made })
  }
}

fn adult(db: State, user: User, id: Text) -> Adult {
  parent = access.parent(db, user, id)
  Adult { id, name: parent.name, home: parent.home }
}

fn end_readings(edit db: State, user: User, child_id: Text, ended: Ending) {
  for (id, stored) in db.readings.all_by(it => it.child_and_section).under(child_id).to_list() {
    found = access.open(user, stored)
    if not found.is_over() {
      db.readings.put(id, Private(stored.owner, Reading { ..found, ended }))
    }
  }
}
