// What the manager says about a dish.
import json { Json }
import unicode

pub const max_portions = 100_000

pub type Portions = Int where 0 <= it <= max_portions
pub type BatchSize = Int where 1 <= it <= max_portions
pub type BatchSizes = List<BatchSize> where 1 <= it.size <= 20
pub type Minutes = Int where 1 <= it <= 1_440

pub type Name = Text
  where it.size <= 200 and not unicode.trim(it).is_empty(),
    "must have 1 to 200 bytes, and not be blank"

// A station is named in a URL, and has one spelling so that "Grill" can't hide jobs from "grill".
pub type Station = Text
  where is_station(it), "must be 1 to 40 lower-case letters, digits or hyphens"

fn is_station(text: Str) -> Bool {
  1 <= text.size <= 40 and text.bytes.all(byte => byte is 'a'..='z' | '0'..='9' | '-')
}

pub data Dish {
  name: Name,
  station: Station,
  cook_minutes: Minutes,
  hold_minutes: Minutes,  // how long a batch may sit out
  batch_sizes: BatchSizes,
  expected_portions: Portions,  // a guess at one lunch's demand, until there are earlier days
}

pub Dish is Json

pub fn Dish.cook_time(self) -> Duration { 1m * @cook_minutes }

pub fn Dish.hold_time(self) -> Duration { 1m * @hold_minutes }
