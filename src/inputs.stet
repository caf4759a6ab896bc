// What several routes accept from a request.
import error
import time { Date }
import unicode
import server/owned

// A list's `after` and `limit`, from the query string.
pub type Paging = owned.Wanted<100>

// With no space around it, so that "Physics " can't become a second "Physics".
pub type Name = Text
  where 1 <= it.char_count() <= 100 and unicode.trim(it) == it,
    "must be 1 to 100 characters, with no space around them"

pub type Title = Text
  where it.char_count() <= 500 and not it.is_blank(), "must be 1 to 500 characters"

// A 400 for a field that has the right type, but a value that can't be accepted.
pub fn invalid(field: Str, reason: Literal) -> error.Error {
  error.with_field(error.bad_request("{reason}"), field)
}

pub fn today() -> Date { time.date(Clock.now()) }

// Only what has happened is recorded. The lower limit catches a mistyped year.
pub fn check_has_come(field: Str, date: Date) {
  if date.year < 1900 or date > today() { fail invalid(field, "must be from 1900 to today") }
}
