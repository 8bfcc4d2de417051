// Who may do what. Handlers don't test the caller themselves.
import server/http
import server/verbs

// Each role may do all that the ones above it in this table may. A new member is `pending`.
pub table Role | rank: Int {
  pending      | 0
  vendor       | 1
  engineer     | 2
}

pub type Vendor = verbs.HasRole<Text, 1>
pub type Engineer = http.Staff<Text>

pub fn is_engineer(rank: Int) -> Bool { rank >= Role.engineer.rank }
