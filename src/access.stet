// Who may see and do what. An export that takes `Staff` is only for fishmongers, and any other test
// of who the user is belongs here.
import server/backend { User }
import ./roles { Role }

pub fn is_fishmonger(user: User) -> Bool { user.role >= Role.fishmonger.rank() }
