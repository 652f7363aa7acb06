// Who may do what. Each role includes the ones before it.
import json { Json }
import server/http
import server/verbs

// An account stores its role's position, so don't reorder these.
pub type Role = inspector | engineer | admin
pub Role is Json

pub const engineer_rank = 1
pub const admin_rank = 2

expect Int(Role.engineer) == engineer_rank and Int(Role.admin) == admin_rank

// A route's first parameter is one of these.
pub type Inspector = http.SignedIn<Text>
pub type Engineer = verbs.HasRole<Text, engineer_rank>
pub type Admin = http.Staff<Text>
