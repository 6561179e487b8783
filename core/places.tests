import /tests/helpers { with_marks }

// In a word, ~ stands for a soft hyphen and ^ for a zero-width space. In the answer, ~ is a place
// that adds a hyphen and | is one that adds nothing.
fn places_in(word: Str) -> Text {
  stretches = split(with_marks(word))
  stretches.map(it => it.text + if it.adds_hyphen { "~" } else { "|" }).join("").trim_suffix("|")
}

test "marks are places, which only add a hyphen if all that coincide do" {
  expect ["a~b^c", "a~~b", "a~^b", "a^~b", "a-~b", "在~庫"].map(word => places_in(word))
    == ["a~b|c", "a~b", "a|b", "a|b", "a-|b", "在|庫"]
}

test "there's no place at a word's start or end" {
  expect places_in(each("~ab~", "^ab^", "^~ab~^")) == "ab"
  expect split(each("\u{ad}", "\u{200b}\u{ad}")) == []
}

test "a dash needs a character on each side, that isn't a dash or a digit" {
  word = each("-a", "a-", "-", "a--b", "1-a", "a-0", "9-a", "2024-01", "-5")
  expect places_in(word) == word
  expect places_in("a-b-c/-:é-٣") == "a-|b-|c/-|:é-|٣"
}

test "marks are dropped before a dash's neighbors are looked at" {
  expect ["~-a", "a-^", "a~-b", "1~-b", "a-~1", "a-~-b"].map(word => places_in(word))
    == ["-a", "a-", "a~-|b", "1~-b", "a-~1", "a-~-b"]
}

test "Chinese characters and kana have places between them, to the ends of their ranges" {
  letter = each("\u{4e00}", "\u{9fff}", "\u{3042}", "\u{3094}", "\u{30a2}", "\u{30fa}")
  expect places_in("在{letter}在") == "在|{letter}|在"
  small = each("\u{3041}", "\u{3096}", "\u{30a1}")
  expect places_in("在{small}在") == "在{small}|在"
}

test "what's just outside those ranges has no place on either side" {
  other =
    each("\u{4dff}", "\u{a000}", "\u{3040}", "\u{3097}", "\u{30a0}", "\u{30fb}", "\u{3003}", "a")
  expect places_in("在{other}在") == "在{other}在"
}

test "a comma or a full stop stays with what it follows" {
  stop = each("\u{3001}", "\u{3002}", "\u{ff0c}")
  expect places_in("か{stop}確") == "か{stop}|確" and places_in("a{stop}確") == "a{stop}|確"
  expect places_in("か{stop}a") == "か{stop}a"
}

test "a word loses nothing but its marks, and no stretch is empty" (word: Text) {
  stretches = split(word)
  expect stretches.map(it => it.text).join("") == word.replace("\u{ad}", "").replace("\u{200b}", "")
  expect not stretches.any(it => it.text.is_empty())
}

// The kinds of character that the rules tell apart, with some of each.
table Kind   | characters: Str {
  other      | "a/<\u{30fb}\u{31f0}"
  digit      | "09"
  dash       | "-"
  arrowhead  | ">"
  syllable   | "在あつやわかアツヤワカケヴ"
  small_kana | "ぁぃぅぇぉっゃゅょゎゕゖァィゥェォッャュョヮヵヶ"
  long_vowel | "ー"
  stop       | "、。，"
}

// Whether there's a place before the last of three characters, if no mark makes one.
table is_place(first: Kind, second: Kind, third: Kind) -> Bool {
  _               | _     | :small_kana                   => false
  _               | :syllable or :small_kana or :long_vowel or :stop | :syllable => true
  :digit or :dash | :dash | _                             => false
  _               | :dash | :digit or :dash or :arrowhead => false
  _               | :dash | _                             => true
  _               | _     | _                             => false
}

test "every kind of character has the right place after every other, with or without a mark" {
  (first, second, third) = (each(Kind.all), each(Kind.all), each(Kind.all))
  is_free = is_place(first, second, third)
  for before in second.characters.chars {
    for after in third.characters.chars {
      start = "{first.characters.char_list()[0]}{before}"
      for mark in ["", "~", "^"] {
        place = if is_free or mark == "^" { "|" } else { mark }
        expect places_in("{start}{mark}{after}") == "{places_in(start)}{place}{after}"
      }
    }
  }
}
