// Types that several routes read from a request.
import server/owned

pub type Name = Text
  where 1 <= it.char_count() <= 200 and not it.is_blank(), "must have 1 to 200 characters"

// What an inspector says of a correction or a found load.
pub type Reason = Text
  where it.char_count() <= 2000 and not it.is_blank(), "must have 1 to 2,000 characters"

// How many seasons a section rests after one in which it was cut.
pub type FallowSeasons = Int where 0 <= it <= 1000

// How many days after it's landed a load may still be declared.
pub type DaysToDeclare = Int where 0 <= it <= 10_000

// A list's `after` and `limit`, from the query string.
pub type Paging = owned.Wanted<200>
