// Who may do what. A handler's first parameter names the least role that it needs.
import server/http
import server/verbs

// Each role includes those above it. Accounts store the rank, so don't change one.
pub table Role | rank: Int {
  newcomer     | 0
  rider        | 1
  clerk        | 2
  cashier      | 3
  admin        | 4
}

pub fn role_of_rank(rank: Int) -> Role {
  Role.all.first_where(role => role.rank == rank) else panic("every rank comes from a Role")
}

// Anyone who is signed in. Someone who has lost their role can still finish the jobs that they
// hold, close their shift and be repaid, so those routes ask for no more than this.
pub type Member = http.SignedIn<Text>

pub type Rider = verbs.HasRole<Text, 1>
pub type Admin = http.Staff<Text>
