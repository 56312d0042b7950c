// Who may do what. Everyone works on the same records, and a role includes those below it.
import server/verbs

pub const admin_rank = 2

pub type Admin = verbs.HasRole<Text, admin_rank>
