// The kinds of input that several routes take.
import time
import unicode
import server/owned

// A name goes in mail, so it can't have a line break to forge a line with.
pub type Name = Text where is_short_line(it), "must be one line of 1 to 200 characters"

fn is_short_line(text: Str) -> Bool {
  text.char_count() <= 200
    and not unicode.trim(text).is_empty()
    and not text.char_list().any(c => c.is_unsafe_to_print())
}

// Text for a mail's body, which may have several lines.
pub type Prose = Text where is_prose(it), "can't have control characters"

fn is_prose(text: Str) -> Bool {
  text.char_list().all(c => c is '\n' | '\r' | '\t' or not c.is_unsafe_to_print())
}

// A mail's dates have four digits for the year.
pub type Time = Moment
  where first_moment <= it < end_of_9999, "must be in the years 0 to 9999, in UTC"

const first_moment = time.Date { year: 0, month: 1, day: 1 }.start_of_day()
const end_of_9999 = time.Date { year: 9999, month: 12, day: 31 }.start_of_day() + 24h

// Reads a list's `after` and `limit` from the query string.
pub type Paging = owned.Wanted<500>
