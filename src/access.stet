// Who may do what. A handler names one of these callers as its first parameter.
import json { Json }
import server/http
import server/rate
import server/saved_state { Tx }
import server/verbs
import ./job_list { Person }

// Each role may do all that the ones with a lower rank may.
pub table Role | rank: Int {
  server       | 0
  cook         | 1
  manager      | 2
  owner        | 3
}

pub Role is Json

pub type Employee = http.SignedIn<Text>
pub type Cook = verbs.HasRole<Text, 1>
pub type Manager = http.Staff<Text>

// Each person's writes to pans and their jobs, so that a stuck device can't fill the disk.
pub const pan_writes = rate.Rate { name: "pan writes", n: 1, per: 1s, burst: 300 }

pub fn person_for(tx: Tx) -> Person {
  Person {
    id: tx.user_id,
    name: tx.members.get(tx.user_id)?.name,
    is_cook: tx.role >= Role.cook.rank,
    is_manager: tx.role >= Role.manager.rank,
  }
}
