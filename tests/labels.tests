// Flowchart labels whose places are found in their text.
import snug { Label, Layout, Outline, Part, Percent, Sizing, Word }

// A character is 8 wide, or 16 if it's Japanese.
fn width_of(text: Str) -> F64 {
  F64(text.char_list().sum(character => if character >= '\u{3000}' { 16 } else { 8 }))
}

// Here ~ stands for a soft hyphen, and ^ for a zero-width space.
fn split_words(text: Str) -> List<Word> {
  snug.measure_with_places(text.replace("~", "\u{ad}").replace("^", "\u{200b}"), width_of)
}

fn whole_words(text: Str) -> List<Word> { snug.measure(text.replace("~", ""), width_of) }

fn fit_words(words: [Word], outline: Outline, sizing: Sizing, saving: Percent = 10) -> Layout {
  snug.fit(Label { words, space_width: 4.0, line_height: 16.0 }, outline, sizing, 5.0, saving)
}

fn Layout.size(self) -> (Int, Int) { (@width, @height) }

fn Layout.texts(self) -> List<Text> { @lines.map(line => line.text) }

fn Layout.places(self) -> List<(F64, F64)> { @lines.map(line => (line.x, line.y)) }

test "a word that's too long for a diamond is split" {
  text = "In~ter~na~tion~al~iza~tion en~abled?"
  layout = fit_words(split_words(text), :diamond, :width(160))
  expect layout.size() == (160, 100) and layout.texts() == ["Interna-", "tionalization", "enabled?"]
  expect layout.places() == [(48.0, 26.0), (28.0, 42.0), (48.0, 58.0)]
  (first, second) = (layout.lines[0], layout.lines[1])
  expect (first.start, first.end, first.first_part, first.last_part) == (0, 1, 0, 2)
  expect (second.start, second.end, second.first_part, second.last_part) == (0, 1, 3, 6)
  expect first.width == 64.0 and first.has_added_hyphen and not second.has_added_hyphen
  expect fit_words(whole_words(text), :diamond, :width(160)) fails :does_not_fit
}

test "a hyphen makes a diamond of fixed proportions smaller" {
  text = "Us~er au~then~ti~cat~ed?"
  layout = fit_words(split_words(text), :diamond, :proportions(3, 2))
  expect layout.size() == (131, 88) and layout.texts() == ["User", "authenti-", "cated?"]
  expect layout.places() == [(49.5, 17.5), (29.5, 33.5), (41.5, 49.5)]
  expect fit_words(whole_words(text), :diamond, :proportions(3, 2)).size() == (154, 103)
}

test "a hyphen that saves little is only added if the caller asks for less" {
  words = split_words("Is stock avail~able?")
  plain = fit_words(words, :diamond, :proportions(3, 2))
  expect plain.size() == (137, 92) and plain.texts() == ["Is stock", "available?"]
  expect plain.places() == [(38.5, 27.0), (28.5, 43.0)]
  split = fit_words(words, :diamond, :proportions(3, 2), saving: 0)
  expect split.size() == (134, 90) and split.texts() == ["Is", "stock avail-", "able?"]
  expect split.places() == [(59.0, 21.0), (21.0, 37.0), (47.0, 53.0)]
}

test "a line leaves room unused, if filling it would take another hyphen" {
  words = split_words("Has the cus~tom~er re~plied with~in 14 days?")
  split = fit_words(words, :rectangle, :width(106))
  expect split.size() == (106, 74)
  expect split.texts() == ["Has the", "customer re-", "plied within", "14 days?"]
  plain = fit_words(words, :rectangle, :width(106), saving: 100)
  expect plain.size() == (106, 90)
  expect plain.texts() == ["Has the", "customer", "replied", "within 14", "days?"]
}

test "a line may end at a word's own dash, at any percentage" {
  text = "To second-line\nit"
  layout = fit_words(split_words(text), :rectangle, :width(100), Percent(each(0..101)))
  expect layout.size() == (100, 58) and layout.texts() == ["To second-", "line", "it"]
  expect layout.lines[0].width == 76.0 and not layout.lines[0].has_added_hyphen
  expect whole_words(text).all(word => word.parts.is_empty())
}

test "Japanese wraps, and no line starts with its full stop" {
  text = "在庫はありますか。確認する"
  layout = fit_words(split_words(text), :rectangle, :width(74))
  expect layout.size() == (74, 74) and layout.texts() == ["在庫はあ", "ります", "か。確認", "する"]
  expect whole_words(text) == [Word { text, width: 208.0 }]
}

test "an arrow isn't split, unless the writer marks a place in it" {
  layout = fit_words(split_words("Is node->next null?"), :rectangle, :proportions(3, 2))
  expect layout.size() == (90, 60) and layout.texts() == ["Is", "node->next", "null?"]
  expect layout.places() == [(37.0, 6.0), (5.0, 22.0), (25.0, 38.0)]
  marked = fit_words(split_words("Is node-^>next null?"), :rectangle, :proportions(3, 2))
  expect marked.size() == (86, 58) and marked.texts() == ["Is node-", ">next", "null?"]
}

test "no line starts with a small kana" {
  words = split_words("エラーチェック")
  expect words[0].parts.map(part => part.text) == ["エ", "ラー", "チェッ", "ク"]
  layout = fit_words(words, :rectangle, :width(90))
  expect layout.size() == (90, 42) and layout.texts() == ["エラー", "チェック"]
  expect layout.places() == [(21.0, 5.0), (13.0, 21.0)]
}

test "a line may end after a long vowel" {
  layout = fit_words(split_words("ユーザーデータベースサーバー"), :diamond, :width(120))
  expect layout.size() == (120, 130) and layout.places()[0] == (44.0, 25.0)
  expect layout.texts() == ["ユー", "ザー", "データベー", "スサー", "バー"]
}

test "an ideographic space is a space, but only where places are found" {
  text = "注文\u{3000}確認"
  narrow = fit_words(split_words(text), :rectangle, :width(50))
  expect narrow.size() == (50, 42) and narrow.places() == [(9.0, 5.0), (9.0, 21.0)]
  wide = fit_words(split_words(text), :rectangle, :width(100))
  expect wide.size() == (100, 26) and wide.places() == [(16.0, 5.0)]
  expect wide.texts() == ["注文 確認"] and wide.lines[0].width == 68.0
  expect split_words(text).size == 2 and whole_words(text) == [Word { text, width: 80.0 }]
}

test "marks are dropped, and so is a word of only marks" {
  parts: List<Part> = [
    Part { text: "co", width: 16.0, hyphen_width: 8.0 },
    Part { text: "op-", width: 24.0 },
    Part { text: "er", width: 16.0 },
    Part { text: "ate", width: 24.0 },
  ]

  expect split_words("~co~~op-~er^ate~ ~ 2024-01 -5 a--b")
    == [Word { text: "coop-erate", width: 80.0, parts }] + whole_words("2024-01 -5 a--b")
}

test "a forced break outlives a word of only marks, and a line of them is blank" {
  expect split_words("a ~\n^ ~\nb ^\n") == whole_words("a\n\nb\n")
}

test "measure leaves marks in a word, as it always has" {
  expect snug.measure("a\u{ad}b\u{200b}c", _ => 1.0)
    == [Word { text: "a\u{ad}b\u{200b}c", width: 1.0 }]
}

test "each part is measured alone, and so is the hyphen" {
  words = snug.measure_with_places("ab\u{ad}c", text => if text == "-" {
    3.0
  } else {
    1.0 + width_of(text)
  })

  expect words[0].parts
    == [Part { text: "ab", width: 17.0, hyphen_width: 3.0 }, Part { text: "c", width: 9.0 }]
}

type Pick = Int where 0 <= it < 7

test "text with no places is measured as measure does" (picks: List<Pick>) {
  text = picks.map(pick => Text(["a", "1-1", " ", "\t", "\n", "\r\n", "\r"][pick])).join("")
  expect split_words(text) == whole_words(text)
}

test "an ideographic space does whatever an ordinary one would" (picks: List<Pick>) {
  text = picks.map(pick => Text(["注", "a-", " ", "\u{3000}", "\n", "\r", "~"][pick])).join("")
  ordinary = text.char_list().map(it => if it == '\u{3000}' { Text(" ") } else { "{it}" }).join("")
  expect split_words(text) == split_words(ordinary)
}
