// Who may see and do what. Queries and mutations ask these functions, and don't test the user
// themselves. An export that takes `Staff` is only for the regional manager.
import server/backend { User }
import ./roles

pub fn is_regional(user: User) -> Bool { roles.with_rank(user.role) is :regional_manager }
