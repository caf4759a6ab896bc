// A DOI identifies a paper. All of its spellings have one key, so that no paper is recorded twice.

const max_size = 300

const resolvers: List<Text> = ["doi.org/", "dx.doi.org/", "www.doi.org/"]

// What a careless paste leaves after a DOI. A few real ones end with these too.
const endings = ascii_set(".,;/")

// Two normalized DOIs are the same paper if they have the same key.
pub fn key(doi: Str) -> Str { doi.trim_end_chars(endings) }

// Returns the DOI in lower case, without a "doi:" or a link around it, or none if it isn't one.
pub fn normalize(written: Str) -> Text? {
  doi = (try unwrap(written.trim().lower_ascii())).lower_ascii()
  (registrant, suffix) = (try doi.strip_prefix("10.")).cut('/')
  for group in registrant.split('.') {
    if group.is_empty() or not group.bytes.all(b => b.is_digit()) { return none }
  }

  if key(try suffix).is_empty() or doi.size > max_size { return none }
  if doi.bytes.all(b => b is '!'..='~') { doi } else { none }
}

fn unwrap(written: Str) -> Text? {
  unlabeled = written.trim_prefix("doi:").trim_start()
  address = unlabeled.strip_prefix("https://") else unlabeled.trim_prefix("http://")
  for resolver in resolvers {
    if address.strip_prefix(resolver) is some(path) { return from_path(path) }
  }

  unlabeled
}

// A link's query and fragment aren't part of its DOI. But an old DOI in the SICI form ends with
// ";2-" and a check character, which may be "#", and people paste that into a link as it is.
fn from_path(path: Str) -> Text? {
  (before_query, _) = path.cut('?')
  (encoded, fragment) = before_query.cut('#')
  doi = try encoded.percent_decode()
  if fragment is not none and doi.ends_with(";2-") { "{doi}#" } else { doi }
}

test "the usual ways to write a DOI are the same paper" {
  written = each(
    "10.5555/ice(1)",
    " 10.5555/ICE(1)\n",
    "DOI: 10.5555/Ice(1)",
    "https://doi.org/10.5555/ICE(1)",
    "http://dx.doi.org/10.5555%2F%49ce%281%29",
    "https://doi.org/10.5555/ice(1)?via=ihub",
    "https://doi.org/10.5555/ice(1)#methods",
    "doi.org/10.5555/ice(1)#methods?page=2",
  )
  expect normalize(written) == "10.5555/ice(1)"
}

test "a DOI keeps its own question mark or hash" {
  expect normalize(each("10.5555/a?b#c", "https://doi.org/10.5555/a%3Fb%23c")) == "10.5555/a?b#c"
  expect normalize(each("10.5555/a;2-#", "https://doi.org/10.5555/a;2-#")) == "10.5555/a;2-#"
}

expect normalize(each("", "ice", "10.5555", "10.5555/", "10./a", "10.x/a", "10.1/a b", "10.1/é"))
  is none

expect normalize(each("10.5555/.", "10.5555//", "10.5555/;,", "https://doi.org/10.5555/%2E"))
  is none

// None is a group with no digits, which leaves a stray full stop.
type Group = u16?

test "only groups of digits, with single full stops between them, come before the slash" (
  groups: List<Group>,
) {
  registrant = groups.map(group => group.map(number => "{number}") else "").join(".")
  is_whole = not groups.is_empty() and not groups.has(none)
  doi = "10.{registrant}/a..b/c"
  expect normalize(each("", "doi:", "https://doi.org/") + doi)
    == if is_whole and doi.size <= 300 { some(doi) } else { none }
}

test "a stored DOI finds itself" (suffix: Text) {
  if normalize("https://doi.org/10.5555/{suffix}") is some(doi) { expect normalize(doi) == doi }
}

type Printable = u8 where '!' <= it <= '~'
type Suffix = List<Printable> where 1 <= it.size <= 40

test "any link to a DOI gives that DOI" (suffix: Suffix, query: Text?, fragment: Text?) {
  doi = "10.5555/{suffix.map(b => u8(b)).utf8_lossy()}"
  if doi.ends_with(";2-") { return }  // That's a SICI without its check character, so not a DOI.

  var link = each("", "doi:", "DOI: ") + each("", "http://", "https://") + each("", "dx.", "www.")
  link += "doi.org/{doi.percent_encode()}"
  if query is some(text) { link += "?{text}" }
  if fragment is some(text) { link += "#{text}" }
  if suffix.all(b => b is '.' | ',' | ';' | '/') {
    expect normalize(link) is none
  } else {
    expect normalize(link) == doi.lower_ascii()
  }
}
