// What the routes of several modules share.
import unicode
import server/http
import server/owned

// Reads a list's `after` and `limit` from the query string.
pub type Paging = owned.Wanted<200>

pub type Name = Text where is_name(it), "must have 1 to 200 characters, and no space at either end"

fn is_name(text: Str) -> Bool { 1 <= text.char_count() <= 200 and unicode.trim(text) == text }

expect is_name("Université Paris-Saclay")
expect not is_name("") and not is_name(" ") and not is_name("CERN ")
expect is_name("é".repeat(200)) and not is_name("e".repeat(201))

// A write that has nothing to read takes this, or it would go ahead whatever its body said.
pub type NoBody = http.Body where says_nothing(it.bytes)

fn says_nothing(body: [u8]) -> Bool {
  body.is_empty() or body.trim().strip_prefix("\{")?.trim() == some("}".bytes)
}

expect says_nothing("") and says_nothing(`{}`) and says_nothing(" \{\n}\r\n")
expect not says_nothing(" ") and not says_nothing(`{"":0}`) and not says_nothing(`{}}`)
