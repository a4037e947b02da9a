// The kinds of input that several routes take.
import unicode
import server/owned

// A name goes in mail, so it can't have a line break to forge a line with.
pub type Name = Text where is_short_line(it), "must be one line of 1 to 200 characters"

fn is_short_line(text: Str) -> Bool {
  text.char_count() <= 200
    and not unicode.trim(text).is_empty()
    and not text.char_list().any(c => c.is_unsafe_to_print())
}

// Text for a mail's body, which may have several lines.
pub type Prose = Text where is_prose(it), "can't have control characters"

fn is_prose(text: Str) -> Bool {
  text.char_list().all(c => c is '\n' | '\r' | '\t' or not c.is_unsafe_to_print())
}

// Reads a list's `after` and `limit` from the query string.
pub type Paging = owned.Wanted<500>
