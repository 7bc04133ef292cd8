// Who may see and do what. An export that's only for supervisors says so by taking a `Supervisor`.
import calls
import server/backend { User }
import ./consent_form { Section }
import ./roles
import ./state { State }

pub fn is_supervisor(user: User) -> Bool { roles.with_rank(user.role) is :supervisor }

pub fn section(db: State, id: Str) -> Section {
  db.sections.get(id) else fail calls.not_found("There's no such section.")
}
