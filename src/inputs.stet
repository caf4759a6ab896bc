// What several routes accept from a request.
import unicode
import server/owned

// A list's `after` and `limit`, from the query string.
pub type Paging = owned.Wanted<100>

// With no space around it, so that "Physics " can't become a second "Physics".
pub type Name = Text
  where 1 <= it.char_count() <= 100 and unicode.trim(it) == it,
    "must be 1 to 100 characters, with no space around them"
