// What the manager says about a lunch.
import json { Json }
import server/store
import ./hours { Hours }

pub type Diners = Int where 1 <= it <= 100_000

pub data Turnout {
  expected_diners: Diners? = none,
  actual_diners: Diners? = none,  // from the till
  unusual: Bool = false,          // a day not to learn from
}

pub Turnout is Json { writes_null = true }

pub fn Turnout.headcount(self, usual_diners: Diners?) -> Diners? {
  @actual_diners else @expected_diners else usual_diners
}

pub data Lunch { hours: Hours, turnout: Turnout }

pub Lunch is store.Row {
  version = 2
  fn upgrade(take hours: Hours) -> Lunch { Lunch { hours, turnout: Turnout {} } }
}
