// Each account has one role, which is saved as its rank (`user.role`).
import server/backend

pub type Role = caregiver | supervisor

// The gap is for roles that are added later, since a saved rank can't change its meaning.
pub table Role.rank(self) -> Int {
  :caregiver  => 0
  :supervisor => 5
}

pub fn with_rank(rank: Int) -> Role {
  if rank >= Role.supervisor.rank() { :supervisor } else { :caregiver }
}

// An export that takes this in place of a `User` refuses caregivers (`staff_role` in state.stet).
pub type Supervisor = backend.Staff
