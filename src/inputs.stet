// What several routes accept from a request.
import error
import format
import time { Date }
import unicode
import url
import server/http { InQuery, Query }
import server/owned

// A list's `after` and `limit`, from the query string.
pub type Paging = owned.Wanted<100>

// Every list and report takes one of these, naming the records that it reads from its query. It
// refuses any other option, and any that's empty, both of which the library would ignore.
pub type Only<First, Second = NoOptions> {}

pub data NoOptions is Query {}

pub Only<First: Query, Second: Query> is http.Input {
  source = :request

  fn read(request: http.Request, _name: Str) -> Only<First, Second> {
    (_, query) = request.target().cut('?')
    for sent in url.parse_query(query else "") {
      if not options_of<First>.has(sent.name) and not options_of<Second>.has(sent.name) {
        fail invalid(sent.name, "isn't an option of this route")
      }

      // An empty `after` asks for the first page.
      if sent.value.is_empty() and sent.name != "after" {
        fail invalid(sent.name, "can't be empty")
      }
    }

    Only {}
  }
}

const options_of<Record: Query>: List<Str> = format.names_of<Record, InQuery>()

// With no space around it, so that "Physics " can't become a second "Physics".
pub type Name = Text
  where 1 <= it.char_count() <= 100 and unicode.trim(it) == it,
    "must be 1 to 100 characters, with no space around them"

pub type Title = Text
  where it.char_count() <= 500 and not it.is_blank(), "must be 1 to 500 characters"

// A 400 for a field that has the right type, but a value that can't be accepted.
pub fn invalid(field: Str, reason: Literal) -> error.Error {
  error.with_field(error.bad_request("{reason}"), field)
}

pub fn today() -> Date { time.date(Clock.now()) }

// Only what has happened is recorded. The lower limit catches a mistyped year.
pub fn check_has_come(field: Str, date: Date) {
  if date.year < 1900 or date > today() { fail invalid(field, "must be from 1900 to today") }
}
