// How a filter matches a city. A switch's city and the filter's text take the same two steps, and
// the database compares the results.
//
//     Step                                  For a switch                 For a filter
//     1. Case is ignored, and ß is ss.      `without_case`, saved as     `without_case`
//        Accents count, however typed.      `city_key`
//     2. I, İ, ı and i are one letter.      The trigger set_city_match,  `with_one_i`
//                                           saved as `city_match`
//
// Spaces around a whole name are ignored too, but not those at the ends of a part of one.
//
// The trigger is in src/database.stet, and does step 2 so that it covers an older build's switches.
// To change either step, add a migration that changes what's saved to match.
import filters { Filter, Value }
import unicode

// "ZÜRICH" and " Zürich" come out the same.
pub fn without_case(city: Str) -> Text { unicode.name_key(city) }

// Step 1 leaves İ as an i with a combining dot.
fn with_one_i(city: Str) -> Text { unicode.nfc(city.replace("ı", "i").replace("i\u{307}", "i")) }

// Takes a filter's text through both steps. It may be just a part of a name, so the spaces at its
// ends are kept: "San " doesn't start "Santiago".
pub fn fold_filter_value(value: Value) -> Value {
  :text(text) = value else return value
  words = unicode.trim(text)
  if words.is_empty() { value } else { :text(text.replace(words, with_one_i(without_case(words)))) }
}

// Drops those spaces where the filter compares a city with a whole name.
pub fn trim_whole_names(filter: Filter) -> Filter {
  match filter {
    :all_of(parts) => :all_of(parts.map(trim_whole_names))
    :any_of(parts) => :any_of(parts.map(trim_whole_names))
    :none_of(parts) => :none_of(parts.map(trim_whole_names))
    :exists(name, inner) => :exists(name, trim_whole_names(inner))
    :compare(:field(name), :equal, :value(value)) | :compare(:value(value), :equal, :field(name))
      if name.text == "city" => :compare(:field(name), :equal, :value(trimmed(value)))
    :one_of(:field(name), values) if name.text == "city" =>
      :one_of(:field(name), values.map(trimmed))
    else => filter
  }
}

fn trimmed(value: Value) -> Value {
  if value is :text(text) { :text(unicode.trim(text)) } else { value }
}
