// What the routes of several modules share.
import unicode
import server/owned

// Reads a list's `after` and `limit` from the query string.
pub type Paging = owned.Wanted<200>

pub type Name = Text where is_name(it), "must have 1 to 200 characters, and no space at either end"

fn is_name(text: Str) -> Bool { 1 <= text.char_count() <= 200 and unicode.trim(text) == text }

expect is_name("Université Paris-Saclay")
expect not is_name("") and not is_name(" ") and not is_name("CERN ")
expect is_name("é".repeat(200)) and not is_name("e".repeat(201))
