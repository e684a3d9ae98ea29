// Which moves the search on Moves finds.
import text_search
import unicode
import ../../share/same_name
import ../../src/outlook { ShownMove }
import ./wording

// The moves that have the typed text in their name or in one setup's equipment, in the same order.
pub fn results(guide: [ShownMove], typed: Str) -> List<ShownMove> {
  (as_typed, joined) = (unicode.trim(typed), without_gaps(typed))
  guide.filter(move => {
    texts = [move.name] + move.setups.all.map(setup => wording.equipment_list(setup.needs))

    // A key may join two characters into one letter, which hides the first from a search.
    texts.any(text => {
      text_search.contains(text, as_typed) or text_search.contains(without_gaps(text), joined)
    })
  })
}

// A name's key has only plain spaces, and no soft hyphens.
fn without_gaps(text: Str) -> Text {
  var joined = ""
  for character in same_name.key(text).chars {
    if character is not ' ' | '-' | '\u{2010}' | '\u{2011}' { joined.push_char(character) }
  }

  joined
}
