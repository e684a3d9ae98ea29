// Which names a move or a park may be given.
import calls
import unicode
import ../share/same_name

// An older release saved some names that look blank, so only `checked` refuses those.
pub type Name = Text
  where not it.is_blank() and it.char_count() <= 60, "Enter a name of up to 60 characters."

// A `where` can't take its message from a constant, so this repeats it.
const needs_a_name = "Enter a name of up to 60 characters."

// Returns what's to be saved in place of `was`. Only a new or changed name is checked, so saved
// twins can still be edited. `is_taken` says whether another has this `same_name.key`.
pub fn checked(typed: Name, was: Name?, if_taken: Str, is_taken: fn(Text) -> Bool) -> Name {
  name = unicode.trim(typed)
  if was != name {
    if same_name.looks_blank(name) { fail calls.invalid(needs_a_name, field: "name") }
    if is_taken(same_name.key(name)) { fail calls.invalid(if_taken, field: "name") }
  }

  name
}
