// What the text in a field means, and which moves or equipment the field then offers.
import text_search
import unicode
import widgets/combobox { Option }
import ../../share/same_name

pub type Typed = nothing | whole_name(Option) | other_text

pub fn reading(entries: [Option], typed: Str) -> Typed {
  // This comes first, since an old guide may have a move whose name is one invisible character.
  if whole(entries, typed) is some(named) { return :whole_name(named) }
  if same_name.looks_blank(typed) { :nothing } else { :other_text }
}

// The entry whose whole name was typed. Of twins, it's the one that's spelled as typed.
fn whole(entries: [Option], typed: Str) -> Option? {
  claim (result is none)
    == (unicode.trim(typed).is_empty() or not entries.any(entry => is_called(entry, typed)))
  claim if result is some(named) { entries.has(named) and is_called(named, typed) }
  claim if result is some(named) and not is_spelled_as(named, typed) {
    not entries.any(entry => is_called(entry, typed) and is_spelled_as(entry, typed))
  }

  if unicode.trim(typed).is_empty() { return none }

  // The order of the entries breaks no tie, since a new link can change it.
  entries
    .filter(entry => is_called(entry, typed))
    .min_by(entry => (not is_spelled_as(entry, typed), entry.label[..]))
}

// Enter picks the first of these. `taken` has the values of the entries that aren't on offer. One
// whose whole name was typed still comes first, or Enter would pick a longer name in its place.
pub fn offered(entries: [Option], taken: [Text], typed: Str) -> List<Option> {
  claim if whole(entries, typed) is some(named) { result.first() == named }

  (named, key) = (whole(entries, typed), same_name.key(typed))
  others = entries
    .filter(entry => entry != named and not taken.has(entry.value))
    .filter(entry => text_search.contains(same_name.key(entry.label), key))
    .sorted_by(entry => not is_called(entry, typed))
  if named is some(first) { [first] + others } else { others }
}

fn is_called(entry: Option, typed: Str) -> Bool {
  same_name.key(entry.label) == same_name.key(typed)
}

fn is_spelled_as(entry: Option, typed: Str) -> Bool {
  unicode.name_key(entry.label) == unicode.name_key(typed)
}
