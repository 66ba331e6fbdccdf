// Who may see and do what. Queries and mutations ask these functions, and don't test the user
// themselves. An export that's only for coordinators takes `Staff` instead.
import server/backend { User }
import ./roles { Role }

pub fn is_coordinator(user: User) -> Bool { user.role >= Role.coordinator.rank() }
pub fn is_admin(user: User) -> Bool { user.role >= Role.admin.rank() }
