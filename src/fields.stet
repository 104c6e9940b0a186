// Types that several routes read from a request.
import error
import format
import url
import server/http
import server/owned

pub type Name = Text
  where 1 <= it.char_count() <= 200 and not it.is_blank(), "must have 1 to 200 characters"

// What an inspector says of a correction or a found load.
pub type Reason = Text
  where it.char_count() <= 2000 and not it.is_blank(), "must have 1 to 2,000 characters"

// How many seasons a section rests after one in which it was cut.
pub type FallowSeasons = Int where 0 <= it <= 1000

// How many days after it's landed a load may still be declared.
pub type DaysToDeclare = Int where 0 <= it <= 10_000

// A list's `after` and `limit`, from the query string.
pub type Paging = owned.Wanted<200>

// A list takes this as its first input, with its filter's record as F. It refuses any name in the
// query but F's and Paging's, which the server library would ignore.
pub type NamesOnly<F> {}

pub data NoFilter is http.Query {}

const query_names<F: http.Query>: List<Str> =
  format.names_of<F, http.InQuery>() + format.names_of<Paging, http.InQuery>()

pub NamesOnly<F: http.Query> is http.Input {
  source = :request

  fn read(request: http.Request, _name: Str) -> NamesOnly<F> {
    (_, query) = request.target().cut('?')
    for sent in url.parse_query(query else "") {
      if not query_names<F>.has(sent.name) {
        unknown = error.bad_request("isn't a name that this list takes", code: "unknown_name")
        fail error.with_field(unknown, sent.name)
      }
    }

    NamesOnly<F> {}
  }
}
