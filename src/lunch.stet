// What the manager says about a lunch.

pub type Diners = Int where 1 <= it <= 100_000
