// Finds the places in a text where a line may end.

const soft_hyphen = '\u{ad}'
const zero_width_space = '\u{200b}'
const ideographic_space = "\u{3000}"

// The text between two places, and whether the place after it adds a hyphen.
pub data Stretch { text: Text = "", adds_hyphen: Bool = false }

// What the marks in front of a character ask for.
type Mark = unmarked | hyphen | nothing

// An ideographic space separates words as an ordinary one does, so this comes before they're found.
pub fn with_plain_spaces(text: Str) -> Text { text.replace(ideographic_space, " ") }

// Drops the word's marks, and splits what's left at each place. A word of only marks has no
// stretches.
pub fn split(word: Str) -> List<Stretch> {
  var characters = List<Char>(), marks = List<Mark>(), mark = Mark.unmarked
  for character in word.chars {
    if character == zero_width_space {
      mark = :nothing
    } else if character == soft_hyphen {
      if mark == :unmarked { mark = :hyphen }
    } else {
      characters.push(character)
      marks.push(replace(edit mark, :unmarked))
    }
  }

  var stretches = List<Stretch>()
  for at, character in characters {
    if at == 0 or has_place_before(characters, at) {
      stretches.push(Stretch {})
    } else if marks[at] != :unmarked {
      stretches[stretches.size - 1].adds_hyphen = marks[at] == :hyphen
      stretches.push(Stretch {})
    }

    stretches[stretches.size - 1].text.push_char(character)
  }

  stretches
}

// Whether there's a place here without a mark. A small kana belongs to the sound before it.
fn has_place_before(characters: [Char], at: Size) -> Bool {
  (follows_dash(characters, at) or starts_syllable(characters, at))
    and not is_small_kana(characters[at])
}

// This leaves dates, negative numbers, "--" and "->" whole.
fn follows_dash(characters: [Char], at: Size) -> Bool {
  at >= 2
    and characters[at - 1] == '-'
    and characters[at - 2] is not ('-' | '0'..='9')
    and characters[at] is not ('-' | '>' | '0'..='9')
}

// The four others are the comma, the full stop and the long-vowel mark of Japanese, and the comma
// of Chinese.
fn starts_syllable(characters: [Char], at: Size) -> Bool {
  before = characters[at - 1]
  is_chinese_or_kana(characters[at])
    and (is_chinese_or_kana(before) or before is '\u{3001}' | '\u{3002}' | '\u{30fc}' | '\u{ff0c}')
}

fn is_chinese_or_kana(character: Char) -> Bool {
  character is '\u{4e00}'..='\u{9fff}' | '\u{3041}'..='\u{3096}' | '\u{30a1}'..='\u{30fa}'
}

fn is_small_kana(character: Char) -> Bool {
  character is 'ぁ' | 'ぃ' | 'ぅ' | 'ぇ' | 'ぉ' | 'っ' | 'ゃ' | 'ゅ' | 'ょ' | 'ゎ' | 'ゕ' | 'ゖ'
    | 'ァ' | 'ィ' | 'ゥ' | 'ェ' | 'ォ' | 'ッ' | 'ャ' | 'ュ' | 'ョ' | 'ヮ' | 'ヵ' | 'ヶ'
}
