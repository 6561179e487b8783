// Makes measured words of a text.
part of snug

// A word is dropped if word_for returns none for it.
fn words_in(text: Str, word_for: fn(Str) -> Word?) -> List<Word> {
  var words = List<Word>()
  for line in text.lines() {
    if not words.is_empty() { words[words.size - 1].ends_line = true }
    before = words.size
    for found in line.words() {
      if word_for(found) is some(word) { words.push(word) }
    }

    if words.size == before { words.push(Word { text: "", width: 0.0 }) }
  }

  // The caller may go on with more words, such as those in another font.
  if text.ends_with("\n") { words[words.size - 1].ends_line = true }
  words
}

// Returns none for a word of only marks.
fn word_in_parts(text: Str, hyphen_width: F64, width_of: fn(Str) -> F64) -> Word? {
  parts = places.split(text).map(stretch => Part {
    text: stretch.text,
    width: width_of(stretch.text),
    hyphen_width: if stretch.adds_hyphen { hyphen_width } else { none },
  })

  match parts {
    [] => none
    [only] => Word { text: only.text, width: only.width }
    else => Word.of_parts(parts)
  }
}
