// Who may do what. A handler names one of these callers as its first parameter.
import json { Json }
import server/http

// Each role may do all that the ones with a lower rank may.
pub table Role | rank: Int {
  server       | 0
  cook         | 1
  manager      | 2
  owner        | 3
}

pub Role is Json

pub type Employee = http.SignedIn<Text>
pub type Manager = http.Staff<Text>
