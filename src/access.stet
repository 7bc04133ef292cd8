// Who may see and do what. An export that's only for supervisors says so by taking a `Supervisor`.
import calls
import server/backend { Request, User }
import server/http
import server/private_rows { Private }
import ./consent_form { Section }
import ./reading { History, Reading }
import ./roles
import ./state { Child, Correction, Parent, State }

pub fn is_supervisor(user: User) -> Bool { roles.with_rank(user.role) is :supervisor }

// A sign-in for witnessing alone sets this beside the session's cookie, which it has to outlast.
// Only an ordinary sign-in removes it.
pub const witness_cookie = http.Cookie("witness-only", max_age: 9_600h)

pub fn is_witness_only(request: Request) -> Bool { request.cookie(witness_cookie) == "true" }

// Such a sign-in can load the page, and make these calls. So a new export is closed to it.
pub fn is_open_to_witness(path: Str) -> Bool {
  call = path.strip_prefix("/_calls/") else return true
  witness_calls.has(call)
}

const witness_calls: List<Text> = [
  "witnessing/waiting", "witnessing/count_for_me", "witnessing/answer_list",
  "witnessing/confirm_list", "consent/witness", "consent/dispute",
  "account/me", "session", "live", "sign_out",
]

pub fn section(db: State, id: Str) -> Section {
  db.sections.get(id) else fail calls.not_found("There's no such section.")
}

// Only invited staff have accounts, and they all care for every child. So any User may read a
// family's rows, and code that has no User, such as an export for visitors, can't.
pub fn open<T: Copy + Owned>(_user: User, stored: Private<T>) -> T {
  stored.read(private_rows.read_as(stored.owner)) else panic("that's the row's own Reader")
}

pub fn parent(db: State, user: User, id: Str) -> Parent {
  open(user, db.parents.get(id) else fail calls.not_found("There's no such parent."))
}

pub fn parents(db: State, user: User) -> List<(Text, Parent)> {
  db.parents.all().map(row => (row.key(), open(user, row.value())))
}

pub fn child(db: State, user: User, id: Str) -> Child {
  open(user, db.children.get(id) else fail calls.not_found("There's no such child."))
}

pub fn children(db: State, user: User) -> List<(Text, Child)> {
  db.children.all().to_list().map(((id, stored)) => (id, open(user, stored)))
}

// Returns those that were made on any of this parent's children's forms, oldest first.
pub fn corrections(db: State, user: User, parent_id: Text) -> List<Correction> {
  claim every number: Int {
    if db.saved_correction(parent_id, number) is some(saved) {
      any listed in result { listed == saved }
    }
  }

  db.corrections.all().under(parent_id).to_list().map(((_, stored)) => open(user, stored))
}

pub fn reading(db: State, user: User, id: Str) -> Reading {
  open(user, db.readings.get(id) else fail calls.not_found("There's no such reading."))
}

pub fn readings(db: State, user: User, child_id: Str, section_id: Str) -> History {
  // These are all of this child's saved readings of this section, and no others, in order of id.
  claim every (id, found) in result { db.saved_for(id, child_id, section_id) == found }
  claim every id: Text {
    if db.saved_for(id, child_id, section_id) is not none {
      any (listed, _) in result { listed == id }
    }
  }

  claim every i in 0..result.size {
    every j in i + 1..result.size { result[i].0 < result[j].0 }
  }

  db.readings_for(child_id, section_id).map(((id, stored)) => (id, open(user, stored)))
}
