// The parents and children at the crèche.
import calls { Edit }
import server/backend { Tx, User }
import server/private_rows { Private }
import ../share/language { Language }
import ./access
import ./consent_form { Name }
import ./reading { Stamp }
import ./roles { Supervisor }
import ../share/same_words
import ./state { Child, Correction, Names, Parent, State }

// This is what the page sees and sends. It's apart from the saved `Parent`, so that a field that's
// added there isn't shown to every caller, or set by one.
pub data ParentDetails { name: Name, home: Name, language: Language }

fn details_of(parent: Parent) -> ParentDetails {
  ParentDetails { name: parent.name, home: parent.home, language: parent.language }
}

pub fn parent_details(db: State, user: User, id: Str) -> ParentDetails {
  details_of(access.parent(db, user, id))
}

pub data ListedParent { key id: Text, details: ParentDetails }

pub fn listed(db: State, user: User, id: Str) -> ListedParent {
  ListedParent { id, details: parent_details(db, user, id) }
}

export query parents(user: User, db: State) -> List<ListedParent> {
  access.parents(db, user).map(((id, parent)) => ListedParent { id, details: details_of(parent) })
}

pub data Family { child_name: Name, parent: ParentDetails }

// Adds a child whose parent is new to the crèche, and returns the child's id.
export mutation enrol(user: User, edit db: State, edit tx: Tx, family: Family) -> Text {
  parent_id = add_parent(edit db, edit tx, user, family.parent)
  add_child(edit db, edit tx, user, Child { name: family.child_name, parent_id })
}

export mutation enrol_sibling(
  user: User,
  edit db: State,
  edit tx: Tx,
  child_name: Name,
  parent_id: Text,
) -> Text {
  _ = access.parent(db, user, parent_id)
  add_child(edit db, edit tx, user, Child { name: child_name, parent_id })
}

pub fn add_parent(edit db: State, edit tx: Tx, user: User, details: ParentDetails) -> Text {
  id = tx.new_id()
  db.parents.insert(id, parent_row(db, user, id, details))
  id
}

fn add_child(edit db: State, edit tx: Tx, user: User, child: Child) -> Text {
  id = tx.new_id()
  db.children.insert(id, child_row(db, user, id, child))
  id
}

export mutation correct(
  supervisor: Supervisor,
  edit db: State,
  edit tx: Tx,
  id: Text,
  change: Edit<Family>,
) -> Family {
  user = User.of_staff(supervisor)
  child = access.child(db, user, id)
  parent = parent_details(db, user, child.parent_id)
  family = change.over(Family { child_name: child.name, parent })
  db.parents.put(child.parent_id, parent_row(db, user, child.parent_id, family.parent))
  db.children.put(id, child_row(db, user, id, Child { ..child, name: family.child_name }))

  was = Names { child: child.name, parent: parent.name, home: parent.home }
  became = Names { child: family.child_name, parent: family.parent.name, home: family.parent.home }
  if became != was {
    made = Stamp { staff_id: tx.user_id, at: tx.now }
    row = Private(child.parent_id, Correction {
      child_id: id,
      was,
      became,
      made,
      order: tx.new_id(),
    })

    db.corrections.insert(db.next_correction_key(child.parent_id), row)
  }

  family
}

export mutation set_left(supervisor: Supervisor, edit db: State, id: Text, has_left: Bool) {
  child = access.child(db, User.of_staff(supervisor), id)
  db.children.put(id, Private(child.parent_id, Child { ..child, has_left }))
}

// A parent who was listed twice would have two first attempts at each question.
fn parent_row(db: State, user: User, id: Str, details: ParentDetails) -> Private<Parent> {
  ParentDetails { name, home, language } = details
  is_listed = access.parents(db, user).any(((other_id, other)) => {
    other_id != id and is_same(other.name, name) and is_same(other.home, home)
  })

  if is_listed {
    fail calls.invalid("A parent with that name and home is already listed.")
  }

  Private(id, Parent { name, home, language })
}

// A child who was listed twice could have a yes on one form and a no on the other.
pub fn child_row(db: State, user: User, id: Str, child: Child) -> Private<Child> {
  is_listed = access.children(db, user).any(((other_id, other)) => {
    other_id != id and other.parent_id == child.parent_id and is_same(other.name, child.name)
  })

  if is_listed {
    fail calls.invalid("This parent already has a child with that name.")
  }

  Private(child.parent_id, child)
}

fn is_same(a: Str, b: Str) -> Bool { same_words.key(a) == same_words.key(b) }
