// The order of the names of parks and moves. Unicode's own order won't do, as it has є, і, ї and ґ
// after я, and extra/text_order doesn't know any one language's alphabet.
import unicode

const alphabet: List<Char> = "абвгґдеєжзиіїйклмнопрстуфхцчшщьюя".chars.list()

// Any other character, such as a Latin letter, comes before the alphabet, in Unicode's order. Two
// names share a key only if they count as the same, so no list has a tie to break in its own way.
pub fn sort_key(name: Str) -> Text {
  var key = ""
  for character in unicode.name_key(name).chars {
    if alphabet.find(character) is some(place) {
      key.add("1{place.zero_pad(2)}")
    } else {
      key.add("0{character}")
    }
  }

  key
}
