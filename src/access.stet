// Who may see and do what. An export that's only for supervisors says so by taking a `Supervisor`.
import server/backend { User }
import ./roles

pub fn is_supervisor(user: User) -> Bool { roles.with_rank(user.role) is :supervisor }
