// Who may do what. Everyone works on the same records, and a role includes those below it.
import json { Json }
import server/http
import server/saved_state { Tx }
import server/verbs

pub const senior_rank = 1
pub const admin_rank = 2

// `rank` is the number that server/members stores.
pub table Role | rank: Int {
  reviewer     | 0
  senior       | senior_rank
  admin        | admin_rank
}

pub Role is Json

pub fn Role.of_rank(rank: Int) -> Role {
  Role.all.first_where(role => role.rank == rank) else panic("a member's rank comes from a Role")
}

pub type Senior = verbs.HasRole<Text, senior_rank>

// main makes this the role of `http.Staff`.
pub type Admin = http.Staff<Text>

pub fn may_withdraw(tx: Tx, author: Str) -> Bool { tx.user_id == author or tx.role >= senior_rank }
