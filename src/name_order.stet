// The order of the names of parks and moves. Unicode's own order won't do, as it has є, і, ї and ґ
// after я, and extra/text_order doesn't know any one language's alphabet.
part proofs/name_order

import unicode

const alphabet: List<Char> = "абвгґдеєжзиіїйклмнопрстуфхцчшщьюя".chars.list()

// Any other character, such as a Latin letter, comes before the alphabet, in Unicode's order.
pub fn sort_key(name: Str) -> Text {
  spec whole_key = utf8_chars(unicode.name_key(name)).flat_map(spelled)
  claim utf8_chars(result) == whole_key

  var key = ""
  for character in unicode.name_key(name).chars {
    invariant utf8_chars(key) + utf8_chars(_rest).flat_map(spelled) == whole_key

    if alphabet.find(character) is some(place) {
      proof spells_letter(key, character, place)
      key.add("1{place.zero_pad(2)}")
    } else {
      proof spells_other(key, character)
      key.add("0{character}")
    }
  }

  key
}

// The easiest moves come first, and those of one level are in order of name.
pub fn move_key(level: Int, name: Str) -> (Int, Text) { (level, sort_key(name)) }

// Two names share a key only if they differ in no more than case, outer spaces or how an accent was
// typed. Not even saved twins are that alike, so no list has a tie to break in its own way.
pub proof fn only_the_same_names_tie(a: Text, b: Text) {
  claim (sort_key(a) == sort_key(b)) == (unicode.name_key(a) == unicode.name_key(b))

  reads_back(utf8_chars(unicode.name_key(a)))
  reads_back(utf8_chars(unicode.name_key(b)))  // So equal keys give back the same name.
  utf8_back(unicode.name_key(a), unicode.name_key(b))
  utf8_back(sort_key(a), sort_key(b))
}
