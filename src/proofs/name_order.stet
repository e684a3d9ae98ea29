// A sort key loses nothing, since the name can be read back from it.
part of name_order

// One character's part of a key. Proofs take characters by their Unicode numbers.
spec fn spelled(character: Int) -> [Int] {
  place = alphabet.find_where(letter => Int(letter) == character) else return ['0', character]
  ['1', '0' + place / 10, '0' + place % 10]
}

// The name that a key was made from.
spec fn read_back(key: [Int]) -> [Int] {
  if key.size >= 2 and key[0] == '0' { return [key[1]] + read_back(key[2..]) }
  if key.size < 3 { return [] }
  letter = alphabet.get((key[1] - '0') * 10 + key[2] - '0') else return []
  [Int(letter)] + read_back(key[3..])
}

proof fn reads_back(name: [Int]) {
  claim read_back(name.flat_map(spelled)) == name

  if name.size > 0 { reads_back(name[1..]) }
}

proof fn spells_letter(key: Str, letter: Char, place: Int) {
  require alphabet.find(letter) == place
  claim utf8_chars(key + "1{place.zero_pad(2)}") == utf8_chars(key) + spelled(Int(letter))

  prove alphabet.find_where(other => Int(other) == Int(letter)) == place
  prove "1{place.zero_pad(2)}".bytes == ['1', '0' + place / 10, '0' + place % 10]
  prove utf8_chars("1{place.zero_pad(2)}") == spelled(Int(letter))

  utf8_chars_join(key, "1{place.zero_pad(2)}")
}

proof fn spells_other(key: Str, other: Char) {
  require not alphabet.has(other)
  claim utf8_chars(key + "0{other}") == utf8_chars(key) + spelled(Int(other))

  utf8_push("0", Int(other))
}
